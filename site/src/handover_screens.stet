// Passing a kit on: the giver's screen, and then the taker's.
import calls
import router
import widgets/toasts
import /share/slots { Slot }
import /share/wording
import /src/card_box { ClearCard }
import /src/handovers { Colleague }
import /src/kits { Kit }
import /src/spares
import /src/today
import ./card_choices { CardChoices, SpareChoices }
import ./card_question { CardQuestion, Reply, answer_for, next_screen }
import ./choices { Choice }
import ./colleague_field { ColleagueField }
import ./kit_parts {
  KitGone, KitHeading, NextInLine, NotNow, PieceChoices, names_of, recorder_in, spares_with,
  OfferedSpares,
}
import ./layout { Shell }

view PassOnScreen(id: Text) at "/kits/{id}/pass-on" in Shell {
  live mine = await Server.today.mine()
  live colleagues = await Server.handovers.colleagues()
  live own_spares = await Server.spares.usable()
  live shown = @mine.out.first_where(kit => kit.id == id)
  var taker = if @shown is some(kit) { next_to_need(kit, @colleagues, @mine.now) } else { none }

  <title>"Pass it on"</title>

  // An answer is about one card, so the form starts over if that changes, apart from the taker.
  if @shown is some(kit) {
    <PassOnForm
      key={recorder_in(kit.pieces)?.card else 0}
      kit={kit}
      colleagues={@colleagues}
      taker={edit @taker}
      own_spares={@own_spares}
      now={@mine.now}
    />
  } else {
    <KitGone/>
  }
}

view PassOnForm(
  kit: Kit,
  colleagues: List<Colleague>,
  edit taker: Colleague?,
  own_spares: List<Int>,
  now: Slot,
) {
  var left_out = Set<Text>()
  var reply = Reply {}
  var chosen = spares_with(kit.pieces)

  live passed = kit.pieces.filter(piece => not @left_out.has(piece.id))
  live may_go = own_spares + spares_with(kit.pieces)

  fn offer(to_id: Text) {
    next = next_screen(@passed, on_loan: true)
    answer = answer_for(@passed, @reply)
    going: List<Int> = if recorder_in(@passed) is none { [] } else { @chosen }
    await Server.handovers.offer(@passed.map(piece => piece.id), to_id, answer, going)
    router.push(next)
  }

  // allow(unchecked-edit): The name that it starts with is only a suggestion.
  <form class="page steps" data-never-store="" on.submit={await offer(form)}>
    <h1>"Pass on {names_of(kit.pieces)}"</h1>
    <section>
      <h2>"Who is taking it?"</h2>
      <NextInLine kit={kit} now={now}/>
      <ColleagueField
        key={kit.id}
        label="Who is taking it?"
        colleagues={colleagues}
        named={edit @taker}
      />
    </section>
    if kit.pieces.size > 1 {
      <PieceChoices
        question="What are you passing on?"
        pieces={kit.pieces}
        left_out={edit @left_out}
      />
    }
    <CardQuestion pieces={@passed} reply={edit @reply}/>
    if recorder_in(@passed)?.card is not none {
      <p>"Either way, your card comes out. They'll need a clear one."</p>
    }
    if recorder_in(@passed) is not none and not (@may_go.is_empty() and @chosen.is_empty()) {
      <SpareChoices
        question="Are any of your spares going too?"
        numbers={@may_go}
        chosen={edit @chosen}
      >
        "Only pass on a card that you haven't recorded on."
      </SpareChoices>
    }
    <button class="primary big">"Offer it to them"</button>
    <NotNow/>
  </form>
}

// Whoever has the kit booked next, if that's today or tomorrow.
fn next_to_need(kit: Kit, colleagues: [Colleague], now: Slot) -> Colleague? {
  turns = kit.pieces.filter_map(piece => piece.next)
  next = try turns.first_where(turn => slots.is_near(turn.span, now))
  colleagues.first_where(it => it.id == next.reporter_id)
}

view TakeOverScreen(id: Text) at "/kits/{id}/take-over" in Shell {
  live mine = await Server.today.mine()
  live cards = await Server.card_box.clear_cards()
  live own_spares = await Server.spares.usable()
  live shown = calls.keep_previous(@mine.offers.first_where(kit => kit.id == id))

  <title>"Take over"</title>
  if @shown.value is some(kit) {
    <TakeOverForm key={id} kit={kit} own_spares={@own_spares} cards={@cards} now={@mine.now}/>
  } else {
    <KitGone/>
  }
}

view TakeOverForm(kit: Kit, own_spares: List<Int>, cards: List<ClearCard>, now: Slot) {
  var card: Int? = none
  var is_left_empty = false

  live offered = spares_with(kit.pieces)
  live decision = calls.deciding_on(@offered)

  fn take_over() {
    // A card that goes in without being recorded would still be listed as clear, so they must say.
    if recorder_in(kit.pieces) is some(recorder) and @card is none and not @is_left_empty {
      fail calls.invalid("First say which card is in {recorder.gear.name}, if any.")
    }

    names = names_of(kit.pieces)
    await Server.handovers.take_over(
      kit.pieces.map(piece => piece.id),
      @card,
      kit.span.last,
      @decision.seen,
    )
    toasts.show("You have {names}. Happy recording!", kind: :success)
    router.push("/")
  }

  <form class="page steps" data-never-store="" on.submit={await take_over()}>
    <h1>"Take over from {kit.reporter}"</h1>
    <KitHeading kit={kit}>
      <p>"Due back {wording.due(kit.span.last, now)}"</p><OfferedSpares pieces={kit.pieces}/>
    </KitHeading>
    if recorder_in(kit.pieces) is some(recorder) {
      <CardChoices
        recorder={recorder.gear.name}
        spares={own_spares.filter(number => not @offered.has(number)) + @offered}
        cards={cards}
        chosen={@card}
        on.pick={@card = value}
      >
        <Choice
          type="radio"
          name="card"
          checked={@card is none and @is_left_empty}
          on.change={(@card, @is_left_empty) = (none, true)}
        >
          <strong>"None yet"</strong>
        </Choice>
      </CardChoices>
    }
    <button class="primary big">"It's in my hands"</button>
    <NotNow/>
  </form>
}
