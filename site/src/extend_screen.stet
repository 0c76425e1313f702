// Keeping a kit for longer.
import calls
import router
import widgets/toasts
import /share/slots { Slot, Span }
import /share/wording
import /src/extensions
import /src/kits { Kit, Piece }
import /src/today
import ./choices { SlotPicker }
import ./kit_parts { DueLine, KitGone, NextInLine, NotNow, names_of, spans_booked }
import ./layout { Shell }

view ExtendScreen(id: Text) at "/kits/{id}/longer" in Shell {
  live mine = await Server.today.mine()
  live shown = calls.keep_previous(@mine.out.first_where(kit => kit.id == id))

  <title>"Keep it longer"</title>
  if @shown.value is some(kit) {
    <ExtendForm key={id} kit={kit} booked={@mine.booked} now={@mine.now}/>
  } else {
    <KitGone/>
  }
}

view ExtendForm(kit: Kit, booked: List<Kit>, now: Slot) {
  var picked: Slot? = none

  live earliest: Slot = max(now, kit.span.last + 1)
  live last = @picked else @earliest

  fn extend() {
    await Server.extensions.keep_until(kit.pieces.map(piece => piece.id), @last)
    toasts.show("You can keep it longer.", kind: :success)
    router.push("/")
  }

  <form class="page steps" data-never-store="" on.submit={await extend()}>
    <hgroup><h1>"Keep {names_of(kit.pieces)} longer"</h1><DueLine kit={kit} now={now}/></hgroup>
    <NextInLine kit={kit} now={now}/>
    <SlotPicker
      label="Through"
      name="through"
      chosen={@last}
      earliest={@earliest}
      on.pick={@picked = value}
    />
    if @last >= @earliest {
      for piece in kit.pieces {
        <NewDueLine
          piece={piece}
          wanted={Span { first: now, last: @last }}
          booked={booked}
          now={now}
        />
      }
    }
    <button class="primary big">"Keep it until then"</button>
    <NotNow/>
  </form>
}

// A loan runs on through its reporter's own next bookings, so it may be due later than they asked.
view NewDueLine(piece: Piece, wanted: Span, booked: List<Kit>, now: Slot) {
  live own = spans_booked(piece, booked)
  live joined = wanted.joined_with(@own)
  live to_come = @own.filter(span => span.first > now and span.overlaps(@joined))

  <p class="summary">
    "{piece.gear.name} will be due back {wording.due(@joined.last, now)}."
    if not @to_come.is_empty() {
      " It runs on through your next booking, which you keep if you return it before that begins."
    }
    for at, span in wanted.without(@to_come) if at > 0 key at {
      " You'll also have a new booking, for {wording.span(span, now)}."
    }
  </p>
}
