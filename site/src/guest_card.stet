// A stay's guest, and the form that corrects their details.
import editing { Draft }
import ../../src/stays { GuestDetails }
import ./layout { Field }

pub view GuestCard(number: Int, guest: GuestDetails) {
  var is_editing = false

  <div class="card stack guest" tabindex="-1">
    <div class="row">
      <h2>"Guest"</h2>
      if not @is_editing {
        <button class="small end" aria-label="Edit guest" on.click={@is_editing = true}>
          "Edit"
        </button>
      }
    </div>
    if @is_editing {
      <GuestEditor number={number} guest={guest} on.close={@is_editing = false}/>
    } else {
      <p>
        {guest.name}
        <span class="under">
          if guest.contact.is_blank() { "No phone or email" } else { {guest.contact} }
        </span>
      </p>
      if not guest.notes.is_blank() { <p class="notes">{guest.notes}</p> }
    }
  </div>
}

view GuestEditor(number: Int, guest: GuestDetails, on.close) {
  var draft = Draft.of(guest)

  <form
    edits={edit @draft}
    key={number}
    on.submit={
      await Server.stays.update_guest(number, form)
      on.close()
    }
  >
    <Field label="Guest's name" value={edit @draft.name} required autofocus/>
    <Field label="Phone or email" value={edit @draft.contact}/>
    <label>"Notes" <textarea value={edit @draft.notes}></textarea></label>
    <footer>
      <button type="button" on.click={on.close()}>"Cancel"</button>
      <button class="primary">"Save"</button>
    </footer>
  </form>
}
