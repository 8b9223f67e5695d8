// A stay's price, night by night.
import ../../share/bill { Item }
import ./parts { Amount, StockTag }
import ./words

// What a change does to a night.
table Fate | label: Str {
  kept     | "As agreed"
  added    | "New"
  dropped  | "Given up"
}

data Line { item: Item, fate: Fate? }

fn lines(items: [Item], agreed: List<Item>?) -> List<Line> {
  before = agreed else return items.map(item => Line { item, fate: none })
  dropped = before.filter(item => not items.has(item)).map(item => Line { item, fate: :dropped })
  rest = items.map(item => Line { item, fate: if before.has(item) { :kept } else { :added } })
  (dropped + rest).sorted_by(line => line.item.date)
}

// Given the nights that were `agreed` before a change, it also shows what becomes of each.
pub view BillTable(items: List<Item>, agreed: List<Item>? = none) {
  <table class="bill">
    <thead><tr><th>"Night"</th><th>"Supplied by"</th><th class="number">"Price"</th></tr></thead>
    <tbody>
      for i, line in lines(items, agreed) key i { <BillRow item={line.item} fate={line.fate}/> }
    </tbody>
    <tfoot>
      <tr>
        <th colspan="2">"Total for {items.size.with_noun("night", "nights")}"</th>
        <td class="number total"><Amount of={bill.total(items)}/></td>
      </tr>
    </tfoot>
  </table>
}

view BillRow(item: Item, fate: Fate?) {
  <tr class.added={fate == :added} class.dropped={fate == :dropped}>
    <td>{words.day(item.date)}<small class="under">{item.room_name}</small></td>
    <td>
      <StockTag block_name={item.block_name}/>
      if item.wording.in_words() is some(wording) { <small class="under wording">{wording}</small> }
    </td>
    <td class="number">
      <span class="price"><Amount of={item.price}/></span>
      if fate is some(outcome) { <small class="under fate">{outcome.label}</small> }
    </td>
  </tr>
}
