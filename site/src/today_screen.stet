// The first screen: who comes and goes today, what's left for tonight, and the next deadlines.
import icons { Icon }
import locale
import widgets/dialog
import ../../share/tally { Tally }
import ../../src/account
import ../../src/listing { ListedStay, Status }
import ../../src/sample
import ../../src/today { RoomTonight, Today }
import ./layout { Desk }
import ./parts { Amount, BookLink }
import ./stay_list { StayList }
import ./tally_views { TallyBar }
import ./weddings_screen { WeddingCard }

view TodayScreen() at "/" in Desk {
  live summary = await Server.today.summary()
  live is_manager = await Server.account.is_manager()

  <title>"Today"</title>
  <header>
    <hgroup><h1>"Today"</h1><p>{locale.date(@summary.tonight, :full)}</p></hgroup>
    if not @summary.rooms.is_empty() { <BookLink/> }
  </header>
  if @summary.rooms.is_empty() {
    <EmptyBook is_manager={@is_manager}/>
  } else {
    <Overview summary={@summary}/>
  }
}

fn with_status(stays: [ListedStay], status: Status) -> List<ListedStay> {
  var found = stays.filter(stay => stay.status == status)
  locale.sort_by(edit found, stay => stay.guest)
  found
}

view Overview(summary: Today) {
  live arriving = with_status(summary.stays, :arriving)
  live leaving = with_status(summary.stays, :leaving)

  <Figures
    arriving={@arriving.size}
    leaving={@leaving.size}
    whole={tally.combined(summary.rooms.map(it => it.tally))}
  />
  <div class="with-aside">
    <div class="stack">
      <div class="pair">
        <StayCard title="Arriving" stays={@arriving} empty="Nobody arrives today."/>
        <StayCard title="Leaving" stays={@leaving} empty="Nobody leaves today."/>
      </div>
      <StayCard
        title="Staying on"
        stays={with_status(summary.stays, :staying)}
        empty="Nobody is staying on from last night."
      />
    </div>
    <div class="stack">
      <div class="card stack">
        <h2>"Tonight's rooms"</h2>
        for room in summary.rooms { <RoomLine room={room}/> }
      </div>
      if not summary.deadlines.is_empty() { <h2>"Next deadlines"</h2> }
      for pickup in summary.deadlines key pickup.block.id { <WeddingCard pickup={pickup}/> }
    </div>
  </div>
}

view Figures(arriving: Int, leaving: Int, whole: Tally) {
  <dl class="stats">
    <div><dt>"Arriving"</dt><dd>"{arriving}"</dd></div>
    <div><dt>"Leaving"</dt><dd>"{leaving}"</dd></div>
    <div><dt>"Booked tonight"</dt><dd>"{whole.booked} of {whole.total}"</dd></div>
    <div><dt>"Free tonight"</dt><dd>"{whole.free}"</dd></div>
  </dl>
}

view StayCard(title: Str, stays: List<ListedStay>, empty: Str) {
  <div class="card stack">
    <h2>{title}</h2><StayList label={title} stays={stays} empty={empty}/>
  </div>
}

view RoomLine(room: RoomTonight) {
  <div class="stack room-line" style.gap="0.3rem">
    <div class="row">
      if room.tally.free > 0 {
        <a href="/book?room={room.id}" aria-label="Book {room.name} for tonight">{room.name}</a>
      } else {
        <span>{room.name}</span>
      }
      <span class="end number"><Amount of={room.price}/></span>
    </div>
    <TallyBar tally={room.tally}/>
    <small class="under">{room.tally.in_words()}</small>
  </div>
}

view EmptyBook(is_manager: Bool) {
  <div class="card empty">
    <Icon name={icons.book_open}/>
    <h2>"The book is empty"</h2>
    if is_manager {
      <p>"Set the hotel's time zone and currency, and then list its rooms."</p>
      <div class="row">
        <a class="button primary" href="/settings">"Set up the hotel"</a>
        <a class="button" href="/rooms">"List the rooms"</a>
        <SampleButton/>
      </div>
    } else {
      <p>"You can book stays as soon as the manager has listed the rooms."</p>
    }
  </div>
}

view SampleButton() {
  <button
    on.click={
      detail = "It adds made-up rooms, weddings and stays, which stay in the book for good. So don't load it into the book that you'll really use."
      if await dialog.confirm("Load a sample hotel?", detail: detail, accept: "Load it") {
        await Server.sample.load()
      }
    }
  >
    "Load a sample hotel"
  </button>
}
