// The keeper's buttons for saying that a card is lost, or that it has turned up.
import calls
import router
import widgets/dialog
import widgets/toasts
import /src/lost_cards
import /src/whereabouts { Position }

pub view ReportLost(position: Position, is_small: Bool = false) {
  live decision = calls.deciding_on(position)

  fn report() {
    number = position.number
    detail = "Check the number. Nobody can use it until you say on Stock that it turned up."
    if await dialog.confirm(
      "Is card {number} lost?",
      detail,
      accept: "Report it lost",
      decline: "Not now",
    ) {
      await Server.lost_cards.report(@decision.seen)
      toasts.show("Card {number} is reported lost.", kind: :success)
    }
  }

  <button
    class.small={is_small}
    aria-label="Report card {position.number} lost"
    on.click={await report()}
  >
    "Report lost"
  </button>
}

pub view TurnedUp(position: Position) {
  live decision = calls.deciding_on(position)

  fn mark_found() {
    number = position.number
    destination = await Server.lost_cards.mark_found(@decision.seen)
    if destination.is_held {
      router.push("/cards/{number}")
    } else {
      toasts.show("Put card {number} {destination.words}.", kind: :success, duration: 30s)
    }
  }

  <button class="small" aria-label="Card {position.number} turned up" on.click={await mark_found()}>
    "It turned up"
  </button>
}
