// The manager's forms for a season. For a clerk the queries are refused, and they get the error
// page.
import editing { Draft }
import router
import ../../src/rooms { RoomDetails }
import ../../src/seasons { SeasonLine, SeasonTerms }
import ./layout { Desk, Field }
import ./parts { Amount }
import ./room_lines { RoomLine, RoomLines }

view NewSeasonScreen() at "/seasons/new" in Desk {
  live lines = await Server.seasons.blank_lines()
  var draft = Draft<SeasonTerms>.blank().preset((edit new) => new.lines.set(@lines))

  <title>"New season"</title>
  <h1>"New season"</h1>
  <form
    class="long-form season-form"
    edits={edit @draft}
    key={1}
    on.submit={
      _ = await Server.seasons.add(form)
      router.push("/seasons")
    }
  >
    <SeasonFields terms={edit @draft} blank={@lines}/>
  </form>
}

view EditSeasonScreen(id: Text) at "/seasons/{id}/edit" in Desk {
  live saved = await Server.seasons.terms(id)
  var draft = Draft.of(@saved)

  <title>"Edit season"</title>
  <hgroup>
    <h1>"Edit season"</h1><p>"Stays that are already booked keep their nights and their prices."</p>
  </hgroup>
  <form
    class="long-form season-form"
    edits={edit @draft}
    key={id}
    on.submit={
      await Server.seasons.update(id, form)
      router.push("/seasons")
    }
  >
    <SeasonFields terms={edit @draft}/>
  </form>
}

view SeasonFields(edit terms: Draft<SeasonTerms>, blank: List<SeasonLine> = []) {
  <Field label="Name" value={edit @terms.name} required placeholder="Summer"/>
  <div class="fields">
    <Field label="First night" type="date" value={edit @terms.first_night} required/>
    <Field label="Last night" type="date" value={edit @terms.last_night} required/>
    <Field label="Minimum stay, in nights" type="number" value={edit @terms.minimum} required/>
  </div>
  <RoomLines
    legend="Prices"
    hint="The season doesn't affect a room type that's left blank. With no weekend price, Friday and Saturday cost the season's nightly price."
    lines={@terms.lines.map(line => Text(line.room_type.text()))}
    blank={blank.map(line => line.room_type)}
    on.add={@terms.lines.push(Draft.of(blank[value]))}
    on.keep={@terms.lines.retain(line => value.has(line.room_type.text()))}
  >
    view rows(room_types) {
      for i, line in @terms.lines {
        room = room_types.first_where(it => it.id == line.room_type.text()) else continue
        <LineFields room={room.details} line={edit @terms.lines[i]}/>
      }
    }
  </RoomLines>
  <footer>
    <button type="button" on.click={router.push("/seasons")}>"Cancel"</button>
    <button class="primary">"Save"</button>
  </footer>
}

view LineFields(room: RoomDetails, edit line: Draft<SeasonLine>) {
  <RoomLine>
    <p>
      <strong>{room.name}</strong>
      <small class="under">
        "Usually " <Amount of={room.price}/>
        if room.weekend_price is some(price) { ", weekends " <Amount of={price}/> }
      </small>
    </p>
    <Field
      label="Nightly"
      aria-label="{room.name} nightly price"
      inputmode="decimal"
      value={edit @line.nightly}
    />
    <Field
      label="Weekend"
      aria-label="{room.name} weekend price"
      inputmode="decimal"
      value={edit @line.weekend}
    />
  </RoomLine>
}
