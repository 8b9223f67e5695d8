// The hotel's settings. For a clerk the list of zones is refused, and they get the error page.
import editing { Draft }
import text_search
import widgets/combobox
import widgets/toasts
import ../../share/values { Currency }
import ../../src/hotel
import ./layout { Field, Office }

view SettingsScreen() at "/settings" in Office {
  live settings = await Server.hotel.settings()
  live zones = await Server.hotel.zones()
  var draft = Draft.of(@settings)

  <title>"Settings"</title>
  <form
    class="short-form"
    edits={edit @draft}
    key={1}
    on.submit={
      await Server.hotel.update(form)
      toasts.show("The settings have been saved.", kind: :success)
    }
  >
    <Field label="Hotel name" value={edit @draft.name} required/>
    <div>
      <ZoneField zone={edit @draft.zone} saved={@settings.zone} zones={@zones}/>
      <small class="under">
        "Deadlines go by this clock, and the hotel's day turns at 4:00 in the morning."
      </small>
    </div>
    <div>
      <label>
        "Currency"
        <select value={edit @draft.currency}>
          for currency in Currency.all { <option value={currency}>{currency.title}</option> }
        </select>
      </label>
    </div>
    <footer><button class="primary">"Save"</button></footer>
  </form>
}

// The list is the caller's to narrow, since the field only says what's typed.
view ZoneField(edit zone: Draft<Text?>, saved: Text?, zones: List<Text>) {
  var search = ""
  live found = zones.filter(name => text_search.contains(spaced(name), spaced(@search).trim()))

  <label>
    "Time zone"
    <combobox.SelectField
      value={edit @zone}
      options={@found.map(name => as_option(name))}
      saved={saved.map(name => as_option(name))}
      no_options="No time zone has that in its name."
      on.search={@search = value}
    />
  </label>
}

fn as_option(zone: Str) -> combobox.Option { combobox.Option { value: zone, label: spaced(zone) } }

fn spaced(name: Str) -> Text { name.replace("_", " ") }
