// A stay's price, night by night.
import ../../share/bill { Item }
import ./parts { Amount, StockTag }
import ./words

pub view BillTable(items: List<Item>) {
  <table class="bill">
    <thead><tr><th>"Night"</th><th>"Supplied by"</th><th class="number">"Price"</th></tr></thead>
    <tbody>
      for item in items { <BillRow item={item}/> }
    </tbody>
    <tfoot>
      <tr>
        <th colspan="2">"Total for {items.size.with_noun("night", "nights")}"</th>
        <td class="number total"><Amount of={bill.total(items)}/></td>
      </tr>
    </tfoot>
  </table>
}

view BillRow(item: Item) {
  <tr>
    <td>{words.day(item.date)}<small class="under">{item.room_name}</small></td>
    <td><StockTag block_name={item.block_name}/></td>
    <td class="number"><Amount of={item.price}/></td>
  </tr>
}
