// Booking a recorder and a microphone: first when, and then which.
import calls
import router
import widgets/toasts
import /share/forecast
import /share/gear { Kind }
import /share/slots { Slot, Span }
import /share/wording
import /src/bookings
import /src/catalog { Listing }
import ./card_outlook { CardOutlook }
import ./choices { Choice, SlotPicker }
import ./layout { Shell }
import ./pictures { GearPicture }

// A link from the catalog chooses a recorder or a microphone to begin with.
view BookScreen(recorder: Text? = none, microphone: Text? = none) at "/book" in Shell {
  live shelves = await Server.catalog.list()
  var first: Slot = @shelves.now
  var picked_last: Slot? = none
  var recorder_id = recorder
  var microphone_id = microphone

  // The end follows the start until they pick one. One that's too early is refused and not moved,
  // since a date is too early for a moment while it's being typed.
  live last = @picked_last else @first
  live span = Span { first: @first, last: max(@first, @last) }
  live refusal: Text? = if @last < @first {
    "It can't end before it starts."
  } else {
    slots.booking_refusal(@span, @shelves.now)
  }

  live chosen =
    @shelves.listings.filter(it => it.gear.id == @recorder_id or it.gear.id == @microphone_id)
  live due_times = @chosen.map(it => (copy it.gear.name, due_if_booked(it, @span)))

  fn pick_first(slot: Slot) {
    if slot > @last { @picked_last = none }
    @first = slot
  }

  fn book() {
    if @refusal is some(reason) { fail calls.invalid(reason) }
    await Server.bookings.book(@span, @recorder_id, @microphone_id)
    toasts.show("That's booked.", kind: :success)
    router.push("/")
  }

  <title>"Book equipment"</title>
  <form class="page steps" data-never-store="" on.submit={await book()}>
    <h1>"Book equipment"</h1>
    <section>
      <h2>"When do you need it?"</h2>
      <SlotPicker
        label="From"
        name="from"
        chosen={@first}
        earliest={@shelves.now}
        on.pick={pick_first(value)}
      />
      <SlotPicker
        label="Through"
        name="through"
        chosen={@last}
        earliest={@first}
        on.pick={@picked_last = value}
      />
      if @refusal is some(reason) {
        <p class="alert danger" role="status">{reason}</p>
      }
    </section>
    <GearChoices kind={:recorder} shelves={@shelves} span={@span} chosen={edit @recorder_id}/>
    <GearChoices kind={:microphone} shelves={@shelves} span={@span} chosen={edit @microphone_id}/>
    if @refusal is none and not @chosen.is_empty() {
      <p class="summary">
        <strong>{wording.names(@chosen.map(it => it.gear.name))}</strong>
        ", {wording.span(@span, @shelves.now)}. {wording.due_back(@due_times, @shelves.now)}."
      </p>
    }
    if @chosen.any(it => it.gear.kind is :recorder and not follows_own_loan(it, @span)) {
      <CardOutlook outlook={forecast.outlook(@shelves.supply, @span.first)}/>
    }
    <button class="primary big">"Book it"</button>
  </form>
}

fn due_if_booked(listing: Listing, span: Span) -> Slot {
  span.joined_with(listing.stretches.filter(it => it.is_mine).map(it => it.span)).last
}

// The loan would run on through such a booking, which then needs no card.
fn follows_own_loan(listing: Listing, span: Span) -> Bool {
  listing.due == span.first - 1 and listing.stretches.any(it => it.is_out and it.is_mine)
}

view GearChoices(kind: Kind, shelves: catalog.Catalog, span: Span, edit chosen: Text?) {
  <section role="radiogroup" aria-label={kind.label}>
    <h2>"Which {kind.name}?"</h2>
    for listing in shelves.listings if listing.gear.kind == kind key listing.gear.id {
      gear = listing.gear
      obstacle = obstacle_to_booking(listing, span, shelves.now)
      <Choice
        type="radio"
        name="which-{kind.name}"
        aria-label={gear.name}
        checked={@chosen == gear.id}
        disabled={obstacle is not none}
        on.change={@chosen = gear.id}
      >
        <GearPicture gear={gear}/>
        <span>
          <strong>{gear.name}</strong>
          if obstacle is some(reason) {
            <small class="danger">{reason}</small>
          } else if listing.stretches.first_where(it => it.is_late) is some(late) {
            <small class="warning">"Not booked then, but {late.who} is late with it"</small>
          } else {
            <small>{gear.description}</small>
          }
        </span>
      </Choice>
    }
    <Choice
      type="radio"
      name="which-{kind.name}"
      checked={@chosen is none}
      on.change={@chosen = none}
    >
      <strong>"No {kind.name}"</strong>
    </Choice>
  </section>
}

fn obstacle_to_booking(listing: Listing, span: Span, now: Slot) -> Text? {
  if not listing.gear.is_in_service { return "Out of service" }
  taken = try listing.stretches.first_where(it => it.span.overlaps(span))
  "Booked by {if taken.is_mine { "you" } else { taken.who }}, {wording.span(taken.span, now)}"
}
