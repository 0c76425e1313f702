// Cards that have gone missing. Only a keeper says so, and she can't answer for a reporter, so a
// lost card is as protected as it was before.
import calls { Seen }
import server/backend { ServerZone, Staff, Tx }
import ./access
import ./account
import ./letters
import ./state { State }
import ./station_clock
import ./whereabouts { Position }

export mutation report(
  _: Staff,
  edit db: State,
  edit tx: Tx,
  zone: ServerZone,
  seen: Seen<Position>,
) {
  number = seen.value.number
  card = access.card_even_if_lost(db, number)
  if card.is_lost() { fail calls.invalid("Card {number} is already lost.") }
  if card.place is :lent(loan) {
    fail calls.invalid("Card {number} is out in {access.item(db, loan.recorder_id).name}.")
  }

  whereabouts.check_unmoved(db, seen)
  db.lose_card(number, station_clock.day_at(tx.now, zone))
  if card.carry() is not none and card.reporter_id() is some(carrier_id) {
    keeper = account.name_of(db, tx.user_id)
    text = "{keeper} has reported card {number} lost, so it's no longer listed as with you. If it turns up, please give it to a keeper."
    letters.post(edit tx, carrier_id, "Card {number} is reported lost", text)
  }
}
