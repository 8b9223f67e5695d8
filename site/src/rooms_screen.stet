// The room types, with their counts and prices.
import calls
import editing { Draft }
import icons { Icon }
import extra/data_table
import widgets/dialog
import ../../src/account
import ../../src/rooms { ListedRoom, RoomDetails }
import ./layout { Desk, Field }
import ./parts { Amount }

view RoomsScreen() at "/rooms" in Desk {
  live room_types = await Server.rooms.list()
  live is_manager = await Server.account.is_manager()
  live table = data_table.table(@room_types, room => room.id, columns(@is_manager), is_paged: false)
  var is_adding = false

  <title>"Rooms"</title>
  <header>
    <hgroup>
      <h1>"Rooms"</h1>
      total = @room_types.sum(room => room.details.count)
      <p>
        "{total.with_noun("room", "rooms")} in all. A new price applies only to nights that are booked afterward."
      </p>
    </hgroup>
    if @is_manager {
      <button class="primary" on.click={@is_adding = true}>
        <Icon name={icons.plus}/>"Add room type"
      </button>
    }
  </header>
  <data_table.Table
    table={@table}
    label="Room types"
    class="in-pane"
    empty="No room types have been listed yet."
  >
    view cell(room, field) {
      match field {
        "details.name" => {
          <strong>{room.details.name}</strong>
          <small class="under">{room.details.description}</small>
        }
        "details.count" => "{room.details.count}"
        "details.price" => <Amount of={room.details.price}/>
        "details.weekend_price" => if room.details.weekend_price is some(price) {
          <Amount of={price}/>
        } else {
          <span class="muted">"Same"</span>
        }
        else => <RoomButtons room={room}/>
      }
    }
  </data_table.Table>
  if @is_adding and @is_manager { <NewRoomDialog on.close={@is_adding = false}/> }
}

fn columns(is_manager: Bool) -> List<data_table.Column> {
  var shown: List<data_table.Column> = [
    data_table.column("details.name", "Room type", cell_class: "wrap"),
    data_table.column("details.count", "Count"),
    data_table.column("details.price", "Nightly price"),
    data_table.column("details.weekend_price", "Weekend price"),
  ]
  if is_manager { shown.push(data_table.actions_column("Actions", width: 104)) }
  shown
}

view RoomButtons(room: ListedRoom) {
  live decision = calls.deciding_on(room)
  live name = room.details.name
  var is_editing = false

  <span class="row-buttons">
    <button class="ghost icon" aria-label="Edit {@name}" on.click={@is_editing = true}>
      <Icon name={icons.pencil}/>
    </button>
    <button
      class="ghost icon"
      aria-label="Remove {@name}"
      on.click={
        if await dialog.confirm("Remove {@name}?", accept: "Remove", is_destructive: true) {
          await Server.rooms.remove(@decision.seen)
        }
      }
    >
      <Icon name={icons.trash_2}/>
    </button>
  </span>
  if @is_editing {
    <EditRoomDialog room={room} on.close={@is_editing = false}/>
  }
}

view NewRoomDialog(on.close) {
  var draft = Draft<RoomDetails>.blank()

  <dialog.Dialog aria-label="New room type" on.close={on.close()}>
    <form
      edits={edit @draft}
      key={1}
      on.submit={
        _ = await Server.rooms.add(form)
        on.close()
      }
    >
      <h2>"New room type"</h2>
      <RoomFields room={edit @draft} on.cancel={on.close()}/>
    </form>
  </dialog.Dialog>
}

view EditRoomDialog(room: ListedRoom, on.close) {
  var draft = Draft.of(room.details)

  <dialog.Dialog aria-label="Edit room type" on.close={on.close()}>
    <form
      edits={edit @draft}
      key={room.id}
      on.submit={
        await Server.rooms.update(room.id, form)
        on.close()
      }
    >
      <h2>"Edit room type"</h2>
      <RoomFields room={edit @draft} on.cancel={on.close()}/>
    </form>
  </dialog.Dialog>
}

view RoomFields(edit room: Draft<RoomDetails>, on.cancel) {
  <Field label="Name" value={edit @room.name} required/>
  <Field
    label="Description"
    value={edit @room.description}
    placeholder="Beds, view, how many it sleeps"
  />
  <div class="fields">
    <Field label="Number of rooms" type="number" value={edit @room.count} required/>
    <Field label="Price a night" inputmode="decimal" value={edit @room.price} required/>
  </div>
  <div>
    <Field label="Weekend price" inputmode="decimal" value={edit @room.weekend_price}/>
    <small class="under">
      "For Friday and Saturday nights. Leave it blank to charge the nightly price."
    </small>
  </div>
  <footer>
    <button type="button" on.click={on.cancel()}>"Cancel"</button>
    <button class="primary">"Save"</button>
  </footer>
}
