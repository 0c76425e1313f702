// Taking a booked kit from the cupboard.
import calls
import router
import widgets/toasts
import /share/slots { Slot }
import /share/spare_limit { most_spares }
import /share/wording
import /src/card_box { ClearCard }
import /src/kits { Kit }
import /src/pick_up
import /src/spares
import /src/today
import ./card_choices { CardChoices, SpareChoices, in_the_box }
import ./kit_parts { KitGone, NotNow, PieceChoices, names_of, recorder_in, spans_booked }
import ./layout { Shell }

view PickUpScreen(id: Text) at "/kits/{id}/pick-up" in Shell {
  live mine = await Server.today.mine()
  live cards = await Server.card_box.clear_cards()
  live own_spares = await Server.spares.usable()
  live shown = calls.keep_previous(@mine.booked.first_where(kit => kit.id == id))

  <title>"Pick up"</title>
  if @shown.value is some(kit) {
    <PickUpForm
      key={id}
      kit={kit}
      booked={@mine.booked}
      own_spares={@own_spares}
      cards={@cards}
      now={@mine.now}
    />
  } else {
    <KitGone/>
  }
}

view PickUpForm(
  kit: Kit,
  booked: List<Kit>,
  own_spares: List<Int>,
  cards: List<ClearCard>,
  now: Slot,
) {
  var left_out = Set<Text>()
  var picked: Int? = none
  var new_spares = List<Int>()

  live loaded = calls.deciding_on(recorder_in(kit.pieces)?.card)
  live card = if @picked is none { recorder_in(kit.pieces)?.card } else { @picked }
  live taken = kit.pieces.filter(piece => piece.obstacle is none and not @left_out.has(piece.id))
  live due_times = kit.pieces.map(piece => {
    (copy piece.gear.name, kit.span.joined_with(spans_booked(piece, booked)).last)
  })

  fn pick_up() {
    names = names_of(@taken)
    signed_out: List<Int> = if recorder_in(@taken) is none { [] } else { @new_spares }
    await Server.pick_up.take_kit(@taken.map(piece => piece.id), @card, @loaded.seen, signed_out)
    toasts.show("You have {names}. Happy recording!", kind: :success)
    router.push("/")
  }

  <form class="page steps" data-never-store="" on.submit={await pick_up()}>
    <hgroup>
      <h1>"Pick up {names_of(kit.pieces)}"</h1>
      <p>{wording.due_back(@due_times, now)}</p>
    </hgroup>
    <PieceChoices question="What are you taking?" pieces={kit.pieces} left_out={edit @left_out}/>
    if recorder_in(@taken) is some(recorder) {
      <CardChoices
        recorder={recorder.gear.name}
        spares={own_spares}
        cards={cards}
        chosen={@card}
        on.pick={@picked = value}
      />
      if not in_the_box(cards).is_empty() or not @new_spares.is_empty() {
        <SpareChoices
          question="Are you taking any spares?"
          numbers={in_the_box(cards).filter(number => number != @card)}
          chosen={edit @new_spares}
        >
          "You can carry up to {most_spares}. Passing it on later? Take a spare card for them, and an envelope for yours."
        </SpareChoices>
      }
    }
    <button class="primary big">"I'm taking it"</button>
    <NotNow/>
  </form>
}
