// The manager's forms for a block. For a clerk the queries are refused, and they get the error
// page.
import editing { Draft }
import router
import ../../src/blocks { Terms, TermsLine }
import ../../src/hotel
import ../../src/rooms { RoomDetails }
import ./layout { Desk, Field }
import ./parts { Amount }
import ./room_lines { RoomLine, RoomLines }

view NewBlockScreen() at "/new-block" in Desk {
  live lines = await Server.blocks.blank_lines()
  var draft = Draft<Terms>.blank().preset((edit new) => new.lines.set(@lines))

  <title>"Set rooms aside"</title>
  <h1>"Set rooms aside"</h1>
  <form
    class="long-form block-form"
    edits={edit @draft}
    key={1}
    on.submit={
      id = await Server.blocks.add(form)
      router.push("/weddings/{id}")
    }
  >
    <BlockFields terms={edit @draft} blank={@lines} on.cancel={router.push("/weddings")}/>
  </form>
}

view EditBlockScreen(id: Text) at "/weddings/{id}/edit" in Desk {
  live saved = await Server.blocks.terms(id)
  var draft = Draft.of(@saved)

  <title>"Edit block"</title>
  <hgroup>
    <h1>"Edit block"</h1><p>"Guests who have already booked keep their rooms and their rates."</p>
  </hgroup>
  <form
    class="long-form block-form"
    edits={edit @draft}
    key={id}
    on.submit={
      await Server.blocks.update(id, form)
      router.push("/weddings/{id}")
    }
  >
    <BlockFields terms={edit @draft} on.cancel={router.push("/weddings/{id}")}/>
  </form>
}

view BlockFields(edit terms: Draft<Terms>, blank: List<TermsLine> = [], on.cancel) {
  live settings = Server.hotel.settings()

  <Field label="Wedding" value={edit @terms.name} required placeholder="Okafor & Lind"/>
  <Field
    label="Note"
    value={edit @terms.note}
    placeholder="Who to call, and anything the desk should know"
  />
  <div class="fields">
    <Field label="Arrival" type="date" value={edit @terms.arrival} required/>
    <Field label="Departure" type="date" value={edit @terms.departure} required/>
  </div>
  <div class="fields">
    <Field label="Deadline" type="date" value={edit @terms.deadline_date} required/>
    <Field
      label="Time ({@settings?.zone else ""})"
      type="time"
      value={edit @terms.deadline_time}
      required
    />
  </div>
  <RoomLines
    legend="Rooms to hold on each night"
    lines={@terms.lines.map(line => Text(line.room_type.text()))}
    blank={blank.map(line => line.room_type)}
    on.add={@terms.lines.push(Draft.of(blank[value]))}
    on.keep={@terms.lines.retain(line => value.has(line.room_type.text()))}
  >
    view rows(room_types) {
      for i, line in @terms.lines {
        room = room_types.first_where(it => it.id == line.room_type.text()) else continue
        <LineFields room={room.details} line={edit @terms.lines[i]}/>
      }
    }
  </RoomLines>
  <footer>
    <button type="button" on.click={on.cancel()}>"Cancel"</button>
    <button class="primary">"Hold these rooms"</button>
  </footer>
}

view LineFields(room: RoomDetails, edit line: Draft<TermsLine>) {
  <RoomLine>
    <p>
      <strong>{room.name}</strong>
      <small class="under">"{room.count} in all, usually " <Amount of={room.price}/></small>
    </p>
    <Field
      label="Rooms"
      aria-label="{room.name} rooms"
      type="number"
      value={edit @line.rooms}
      required
    />
    <Field
      label="Rate"
      aria-label="{room.name} rate"
      inputmode="decimal"
      value={edit @line.rate}
      required
    />
  </RoomLine>
}
