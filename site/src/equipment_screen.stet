// The catalog: where each recorder and microphone is now, and who has booked it.
import icons { Icon }
import /share/gear { Kind }
import /share/slots { Slot }
import /share/wording
import /src/catalog { Listing }
import ./layout { Shell }
import ./pictures { GearPicture }
import ./week_strip { WeekStrip }

// How many weeks ahead the screen is looking, which covers the furthest that a booking can reach.
type Week = Int where 0 <= it <= 27

view EquipmentScreen(edit week: Week = 0) at "/equipment" in Shell {
  live shelves = await Server.catalog.list()
  live shown = week_strip.week_from(@shelves.now, @week)

  <title>"Equipment"</title>
  <header>
    <h1>"Equipment"</h1>
    <div class="row week-chooser">
      <button class="icon" aria-label="Earlier week" disabled={@week == 0} on.click={@week -= 1}>
        <Icon name={icons.chevron_left}/>
      </button>
      <strong role="status">
        "{wording.date(slots.day_of(@shown.first))} to {wording.date(slots.day_of(@shown.last))}"
      </strong>
      <button
        class="icon"
        aria-label="Later week"
        disabled={Week.of(@week + 1) is none}
        on.click={@week += 1}
      >
        <Icon name={icons.chevron_right}/>
      </button>
    </div>
  </header>
  if @shelves.listings.is_empty() { <p class="empty">"The cupboard is empty so far."</p> }
  for kind in Kind.all if @shelves.listings.any(it => it.gear.kind == kind) {
    <h2>{kind.plural}</h2>
    for listing in @shelves.listings if listing.gear.kind == kind key listing.gear.id {
      <article class="card listing" aria-label={listing.gear.name}>
        <Summary listing={listing} now={@shelves.now}/>
        <WeekStrip stretches={listing.stretches} week={@shown} now={@shelves.now}/>
        if listing.gear.is_in_service { <BookLink gear={listing.gear}/> }
      </article>
    }
  }
}

view Summary(listing: Listing, now: Slot) {
  <div class="thing">
    <GearPicture gear={listing.gear}/>
    <div>
      <h3>{listing.gear.name}</h3>
      <Whereabouts listing={listing} now={now}/>
      <p class="muted">{listing.gear.description}</p>
    </div>
  </div>
}

view Whereabouts(listing: Listing, now: Slot) {
  if listing.stretches.first_where(it => it.is_out) is some(loan) and listing.due is some(due) {
    who = if loan.is_mine { "you" } else { loan.who }
    if loan.is_late {
      <p class="status danger">"With {who}, and late"</p>
    } else {
      <p class="status primary">"With {who}, due {wording.due(due, now)}"</p>
    }
  } else if not listing.gear.is_in_service {
    <p class="status danger">"Out of service"</p>
  } else if listing.gear.kind is :microphone {
    <p class="status success">"Ready"</p>
  } else if listing.card is some(number) {
    <p class="status success">"Ready, with card {number}"</p>
  } else {
    <p class="status warning">"Needs a clear card"</p>
    <a href="/equipment/{listing.gear.id}/card">"Put a card in {listing.gear.name}"</a>
  }
}

view BookLink(gear: catalog.Gear) {
  live address: Href = match gear.kind {
    :recorder => "/book?recorder={gear.id}"
    :microphone => "/book?microphone={gear.id}"
  }

  <a class="button" href={@address}>"Book {gear.name}"</a>
}
