// A short list of stays.
import locale
import ../../src/listing { ListedStay }
import ./parts { Amount, StatusBadge }
import ./words

pub view StayList(label: Str, stays: List<ListedStay>, empty: Str) {
  if stays.is_empty() {
    <p class="muted">{empty}</p>
  } else {
    <ul class="list" aria-label={label}>
      for stay in stays { <StayRow stay={stay}/> }
    </ul>
  }
}

view StayRow(stay: ListedStay) {
  <li>
    <div>
      <a href="/stays/{stay.number}">{stay.guest}</a>
      <small class="summary">
        "{stay.room_name} · "
        <span>
          "{words.nights(stay.arrival, stay.departure)} from {locale.date(stay.arrival, :month_and_day)}"
        </span>
      </small>
      if not stay.notes.is_blank() { <small class="notes"><em>{stay.notes}</em></small> }
    </div>
    if stay.status is :canceled {
      <StatusBadge status={stay.status}/>
    } else {
      <span class="number"><Amount of={stay.total}/></span>
    }
  </li>
}
