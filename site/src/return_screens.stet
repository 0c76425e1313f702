// Bringing a kit back, or taking just its card out.
import calls
import router
import widgets/toasts
import /src/kits { Kit }
import /src/returns
import /src/today
import ./card_question { CardQuestion, Reply, answer_for, next_screen }
import ./kit_parts { KitGone, NotNow, PieceChoices, names_of, recorder_in }
import ./layout { Shell }

view ReturnScreen(id: Text) at "/kits/{id}/return" in Shell {
  live mine = await Server.today.mine()
  live shown = calls.keep_previous(@mine.out.first_where(kit => kit.id == id))

  <title>"Return"</title>

  // An answer is about one card, so the form starts over if that changes.
  if @shown.value is some(kit) {
    <ReturnForm
      key={recorder_in(kit.pieces)?.card else 0}
      kit={kit}
      has_cards={not @mine.carried.is_empty()}
    />
  } else {
    <KitGone/>
  }
}

view ReturnForm(kit: Kit, has_cards: Bool) {
  var left_out = Set<Text>()
  var reply = Reply {}

  live returned = kit.pieces.filter(piece => not @left_out.has(piece.id))

  fn give_back() {
    // If a card comes out, its own screen leads on to those that they're carrying.
    is_empty_recorder = recorder_in(@returned) is some(recorder) and recorder.card is none
    next: Href = if has_cards and is_empty_recorder { "/carrying" } else { next_screen(@returned) }
    names = names_of(@returned)
    answer = answer_for(@returned, @reply)
    await Server.returns.give_back(@returned.map(piece => piece.id), answer)
    if answer is none {
      toasts.show("Thanks for bringing back {names}.", kind: :success)
    }

    router.push(next)
  }

  <form class="page steps" data-never-store="" on.submit={await give_back()}>
    <h1>"Return {names_of(kit.pieces)}"</h1>
    if kit.pieces.size > 1 {
      <PieceChoices
        question="What are you bringing back?"
        pieces={kit.pieces}
        left_out={edit @left_out}
      />
    }
    <CardQuestion pieces={@returned} reply={edit @reply}/>
    <button class="primary big">"It's back in the cupboard"</button>
    <NotNow/>
  </form>
}

view SwapCardScreen(id: Text) at "/kits/{id}/swap-card" in Shell {
  live mine = await Server.today.mine()
  live shown = calls.keep_previous(
    @mine.out.first_where(kit => kit.id == id and recorder_in(kit.pieces)?.card is not none)
  )

  <title>"Swap the card"</title>
  if @shown.value is some(kit) {
    <SwapCardForm key={recorder_in(kit.pieces)?.card else 0} kit={kit}/>
  } else {
    <KitGone/>
  }
}

view SwapCardForm(kit: Kit) {
  var reply = Reply {}

  fn take_out() {
    (some(recorder), some(answer)) =
      (recorder_in(kit.pieces), answer_for(kit.pieces, @reply)) else return
    next = next_screen(kit.pieces, on_loan: true)
    await Server.returns.take_card_out(recorder.id, answer)
    router.push(next)
  }

  <form class="page steps" data-never-store="" on.submit={await take_out()}>
    <h1>"Swap the card"</h1>
    <CardQuestion pieces={kit.pieces} reply={edit @reply}/>
    <button class="primary big">"Take the card out"</button>
    <NotNow/>
  </form>
}
