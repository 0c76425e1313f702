// The morning's mail, which saves the keeper from phoning around.
import time
import server/backend
import server/jobs
import server/saved_state { Tx }
import /share/slots { Slot }
import /share/wording
import ./access
import ./card_supply
import ./kits { Kit }
import ./letters
import ./loans
import ./roles
import ./rules/booking_rules
import ./state { database, State }
import ./station_clock

const days_between_envelope_reminders = 3

// Runs until the server stops.
pub fn run_each_morning() {
  zone = backend.server_zone()
  jobs.daily(database, "morning", zone, hour: 8, (db, tx) => {
    now = station_clock.slot_at(tx.now, zone)
    remind_everyone(db, edit tx, now)
    clear_away_lapsed(edit db, tx.now, now)
  })
}

fn remind_everyone(db: State, edit tx: Tx, now: Slot) {
  everyone = tx.members.list().items
  for member in everyone {
    var lines = for_reporter(db, member.id, now)
    if roles.with_rank(member.role) is :keeper { lines.append(for_keeper(db, now)) }
    if not lines.is_empty() {
      letters.post(edit tx, member.id, "Today at the cupboard", lines.join("\n"))
    }
  }
}

fn for_reporter(db: State, reporter_id: Str, now: Slot) -> List<Text> {
  own = access.own_bookings(db, reporter_id, now)
  to_return = kits.out(db, own, now).filter_map(kit => return_line(kit, now))
  soon = kits.booked(db, own, now).filter(kit => slots.is_near(kit.span, now))
  to_return
    + soon.flat_map(kit => pick_up_lines(kit, now))
    + carried_lines(db, reporter_id)
    + envelope_lines(db, reporter_id, now)
}

fn return_line(kit: Kit, now: Slot) -> Text? {
  (names, due) = (names_of(kit), wording.due(kit.span.last, now))
  if kit.span.last < now { return "You're late with {names}, due {due}." }
  if slots.days_between(now, kit.span.last) > 0 { return none }
  "Bring back {names} {due}."
}

fn pick_up_lines(kit: Kit, now: Slot) -> List<Text> {
  var lines: List<Text> = ["You've booked {names_of(kit)} for {wording.span(kit.span, now)}."]
  for piece in kit.pieces {
    if not piece.gear.is_in_service { lines.push("{piece.gear.name} is out of service.") }
    if piece.outlook is some(outlook) and outlook.level is not :enough {
      lines.push("{outlook.level.headline()} {outlook.explanation()}")
    }
  }

  lines
}

fn carried_lines(db: State, reporter_id: Str) -> List<Text> {
  carried = access.own_cards(db, reporter_id).filter(((_, card)) => card.carry() is not none)
  if carried.is_empty() or access.has_recorder_out(db, reporter_id) { return [] }
  ["Please bring {wording.cards(carried.map(((number, _)) => number))} in to the cupboard."]
}

fn envelope_lines(db: State, reporter_id: Str, now: Slot) -> List<Text> {
  access.own_cards(db, reporter_id).filter_map(((number, card)) => {
    :held(envelope) = card.place else return none
    if card.is_lost() { return none }
    days = time.days_between(envelope.since, slots.day_of(now))
    if days <= 0 or days % days_between_envelope_reminders != 0 { return none }
    "Card {number} has been in envelope {envelope.number} for {days} days. Please copy it when you can."
  })
}

fn for_keeper(db: State, now: Slot) -> List<Text> {
  var lines = List<Text>()
  to_wipe = access.count_cards_to_wipe(db)
  if to_wipe > 0 {
    lines.push("You can wipe {to_wipe.with_noun("card", "cards")}.")
  }

  if card_supply.runs_out(db, now) is some(slot) and slots.days_between(now, slot) < 7 {
    lines.push("Clear cards may run out by {wording.slot(slot, now)}.")
  }

  lines
}

fn names_of(kit: Kit) -> Text { wording.names(kit.pieces.map(piece => piece.gear.name)) }

fn clear_away_lapsed(edit db: State, moment: Moment, now: Slot) {
  begun_ids = loans.begun_ids(db, now)
  for id in db.bookings.all().keys() {
    booking = db.bookings.get(id) else continue
    if booking_rules.lapsed_long_ago(booking, moment) and not begun_ids.has(id) {
      db.bookings.remove(id)
    }
  }
}
