// Pictures of how a night's rooms stand.
import icons { Icon }
import ../../share/tally { Tally }

pub view TallyBar(tally: Tally) {
  <span class="tally-bar" aria-hidden="true">
    <span class="booked" style.flex-grow="{tally.booked}"></span>
    <span class="blocked" style.flex-grow="{tally.blocked}"></span>
    <span class="free" style.flex-grow="{tally.free}"></span>
  </span>
}

// A block's rooms. Those that it has released are left blank.
pub view PickupBar(promised: Int, booked: Int, held: Int) {
  <span class="tally-bar" aria-hidden="true">
    <span class="booked" style.flex-grow="{booked}"></span>
    <span class="blocked" style.flex-grow="{held}"></span>
    <span style.flex-grow="{promised - booked - held}"></span>
  </span>
}

// The free rooms in large type, over the booked and the blocked.
pub view TallyFigures(tally: Tally) {
  <span class="figures" role="img" aria-label={tally.in_words()}>
    <b class="free" class.is-zero={tally.free == 0}>"{tally.free}"</b>
    <TallyBar tally={tally}/>
    <span class="booked" class.is-zero={tally.booked == 0}>
      <Icon name={icons.user}/>"{tally.booked}"
    </span>
    <span class="blocked" class.is-zero={tally.blocked == 0}>
      <Icon name={icons.heart}/>"{tally.blocked}"
    </span>
  </span>
}

pub view Legend() {
  <p class="legend">
    <span class="free"><Icon name={icons.circle}/>"Free"</span>
    <span class="booked"><Icon name={icons.user}/>"Booked"</span>
    <span class="blocked"><Icon name={icons.heart}/>"Blocked"</span>
  </p>
}
