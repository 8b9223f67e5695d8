// The hotel's settings. For a clerk the list of zones is refused, and they get the error page.
import editing { Draft }
import widgets/combobox
import widgets/toasts
import ../../share/values { Currency }
import ../../src/hotel
import ./layout { Field, Office }

view SettingsScreen() at "/settings" in Office {
  live settings = await Server.hotel.settings()
  live zones = await Server.hotel.zones()
  live options = @zones.map(zone => combobox.Option { value: zone, label: zone.replace("_", " ") })
  var draft = Draft.of(@settings)

  <title>"Settings"</title>
  <form
    class="short-form"
    edits={edit @draft}
    key={1}
    on.submit={
      await Server.hotel.update(form)
      toasts.show("The settings have been saved.", kind: :success)
    }
  >
    <Field label="Hotel name" value={edit @draft.name} required/>
    <div>
      <label>"Time zone" <combobox.SelectField value={edit @draft.zone} options={@options}/></label>
      <small class="under">
        "Deadlines go by this clock, and the hotel's day turns at 4:00 in the morning."
      </small>
    </div>
    <div>
      <label>
        "Currency"
        <select value={edit @draft.currency}>
          for currency in Currency.all { <option value={currency}>{currency.title}</option> }
        </select>
      </label>
    </div>
    <footer><button class="primary">"Save"</button></footer>
  </form>
}
