// What the forms for a block and for a season share. Each has a line for every room type.
import ../../src/rooms { ListedRoom }

// Frames the lines, and keeps them in step with the hotel's room types. A view can't be generic
// over a draft, so `lines` and `blank` have just each line's room type, and the form handles its
// draft:
// - `on.add` asks it to add the blank line at that position. Only a form for something new has
//   those, since one that edits follows what's saved.
// - `on.keep` asks it to keep just the lines of those room types.
// - `rows` draws them, given the room types.
pub view RoomLines(
  legend: Str,
  hint: Text? = none,
  lines: List<Text>,
  blank: List<Text>,
  on.add: Int,
  on.keep: List<Text>,
  rows: view(List<ListedRoom>),
) {
  live room_types = Server.rooms.list()

  // A new preset is ignored once she has begun, and a room type may be added after that.
  task add_new_room_types {
    restart on blank

    for i, id in blank {
      if not lines.has(id) { on.add(i) }
    }
  }

  // A line that isn't drawn would still be sent, and would get the whole form refused.
  task drop_removed_room_types {
    restart on @room_types

    listed = @room_types else return
    on.keep(listed.map(room => room.id))
  }

  <fieldset class="room-lines">
    <legend>{legend}</legend>
    if hint is some(text) { <small class="under">{text}</small> }
    if lines.is_empty() { <p><a href="/rooms">"List the hotel's rooms first."</a></p> }
    if @room_types is some(listed) { rows(listed) }
  </fieldset>
}

// One room type's name and its two fields. The form sets their widths, in --field-columns.
pub view RoomLine(children: view()) { <div class="form-line">children()</div> }
