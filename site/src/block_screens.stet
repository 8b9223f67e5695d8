// The manager's forms for a block. For a clerk the queries are refused, and they get the error
// page.
import editing { Draft }
import router
import ../../src/blocks { Terms, TermsLine }
import ../../src/hotel
import ../../src/rooms { RoomDetails }
import ./layout { Desk, Field }
import ./parts { Amount }

view NewBlockScreen() at "/new-block" in Desk {
  live lines = await Server.blocks.blank_lines()
  var draft = Draft<Terms>.blank().preset((edit new) => new.lines.set(@lines))

  // A new preset is ignored once she has begun, and a room type may be added after that.
  task add_new_room_types {
    restart on @lines

    for line in @lines {
      if not @draft.lines.any(typed => typed.room_type.text() == line.room_type) {
        @draft.lines.push(Draft.of(line))
      }
    }
  }

  <title>"Set rooms aside"</title>
  <h1>"Set rooms aside"</h1>
  <form
    class="block-form"
    edits={edit @draft}
    key={1}
    on.submit={
      id = await Server.blocks.add(form)
      router.push("/weddings/{id}")
    }
  >
    <BlockFields terms={edit @draft}/>
    <footer>
      <button type="button" on.click={router.push("/weddings")}>"Cancel"</button>
      <button class="primary">"Hold these rooms"</button>
    </footer>
  </form>
}

view EditBlockScreen(id: Text) at "/weddings/{id}/edit" in Desk {
  live saved = await Server.blocks.terms(id)
  var draft = Draft.of(@saved)

  <title>"Edit block"</title>
  <hgroup>
    <h1>"Edit block"</h1><p>"Guests who have already booked keep their rooms and their rates."</p>
  </hgroup>
  <form
    class="block-form"
    edits={edit @draft}
    key={id}
    on.submit={
      await Server.blocks.update(id, form)
      router.push("/weddings/{id}")
    }
  >
    <BlockFields terms={edit @draft}/>
    <footer>
      <button type="button" on.click={router.push("/weddings/{id}")}>"Cancel"</button>
      <button class="primary">"Hold these rooms"</button>
    </footer>
  </form>
}

view BlockFields(edit terms: Draft<Terms>) {
  live room_types = Server.rooms.list()
  live settings = Server.hotel.settings()

  // A line that isn't drawn would still be sent, and would get the whole block refused.
  task drop_removed_room_types {
    restart on @room_types

    listed = @room_types else return
    @terms.lines.retain(line => listed.any(room => room.id == line.room_type.text()))
  }

  <Field label="Wedding" value={edit @terms.name} required placeholder="Okafor & Lind"/>
  <Field
    label="Note"
    value={edit @terms.note}
    placeholder="Who to call, and anything the desk should know"
  />
  <div class="fields">
    <Field label="Arrival" type="date" value={edit @terms.arrival} required/>
    <Field label="Departure" type="date" value={edit @terms.departure} required/>
  </div>
  <div class="fields">
    <Field label="Deadline" type="date" value={edit @terms.deadline_date} required/>
    <Field
      label="Time ({@settings?.zone else ""})"
      type="time"
      value={edit @terms.deadline_time}
      required
    />
  </div>
  <fieldset class="allotments">
    <legend>"Rooms to hold on each night"</legend>
    if @terms.lines.is_empty() { <p><a href="/rooms">"List the hotel's rooms first."</a></p> }
    for i, line in @terms.lines {
      room = @room_types?.first_where(it => it.id == line.room_type.text()) else continue
      <LineFields room={room.details} line={edit @terms.lines[i]}/>
    }
  </fieldset>
}

view LineFields(room: RoomDetails, edit line: Draft<TermsLine>) {
  <div class="allotment">
    <p>
      <strong>{room.name}</strong>
      <small class="under">"{room.count} in all, usually " <Amount of={room.price}/></small>
    </p>
    <Field
      label="Rooms"
      aria-label="{room.name} rooms"
      type="number"
      value={edit @line.rooms}
      required
    />
    <Field
      label="Rate"
      aria-label="{room.name} rate"
      inputmode="decimal"
      value={edit @line.rate}
      required
    />
  </div>
}
