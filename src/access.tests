import calls { Edit, Seen }
import server/access_test { Customer }
import server/scenarios { TestClient, anonymous }
import server/two_worlds
import ./account { joined, signed_in }
import ./main { play }
import ./people { invited }
import ./station { book, booking_ids, borrow, copied, give_back, item_id, only_copy, stocked }
import ./bookings
import ./used_cards { CardAnswer }
import ./returns
import ./card_box { ClearCard }
import ./carrying { Sighting }
import ./today
import ./cupboard
import ./notes
import ./extensions
import ./handovers
import ./spares
import ./stock
import ./lost_cards
import ./whereabouts { Position }

// This fails if a user can see or change what's another's, or use what's only for keepers. It finds
// each export by itself. What the app is meant to share is listed here.
test "each route keeps users apart" with scenarios {
  set_time_limit(5m)
  access_test.run(play_stocked, set_up_users, [
    :shared("/_calls/account/join"),
    :shared("/_calls/reset/*"),
    :shared("/_calls/catalog/*"),
    :shared("/_calls/bookings/book"),
    :shared("/_calls/card_box/*"),
    :shared("/_calls/handovers/colleagues"),

    // This names whoever has a kit next or is offered it, and counts everyone's bookings and cards.
    // notes.tests shows that it keeps notes secret, and used_cards.tests that it lists only one's
    // own.
    :shared_reply("/_calls/today/mine"),
    :shared_input("/_calls/handovers/offer", "to_id"),
  ])
}

// The test above lets a `:shared` route send anything. This one plays a scene twice, changing only
// a secret, and fails if any route then sends an outsider something different.
test "only a keeper can tell what a reporter's email address is" with scenarios {
  set_time_limit(5m)
  two_worlds.run(play, worlds => {
    (keeper, (bo, bo_id)) = (stocked(), invited("bo"))
    _ = worlds.secretly_either(
      owner: keeper,
      outsiders: [bo, anonymous()],
      () => keeper.post_call(Server.people.invite("Ann", "ann@example.com", :reporter)),
      () => keeper.post_call(Server.people.invite("Ann", "amy@example.com", :reporter)),
    )

    borrow(bo, ["Wren"], card: 1)
    loans = booking_ids(bo, ["Wren"])
    bo.send(Server.returns.take_card_out(loans[0], copied(1)))
    bo.send(Server.card_box.put_in_loan(item_id(bo, "Wren"), 2))
    bo.send(Server.handovers.offer(loans, bo.send(Server.handovers.colleagues())[0].id, copied(2)))
    book(bo, ["Heron"], 0, 0)
    _ = bo.post_call(Server.cupboard.hold_for(ClearCard { number: 3, recorder: none }, bo_id))
    _ = bo.post_call(Server.spares.check_in(Seen.of(Sighting {
      number: 1,
      serial: 1,
      envelope: none,
    })))

    _ = bo.post_call(Server.lost_cards.mark_found(Seen.of(Position { number: 3, moves: 1 })))
  })
}

fn play_stocked(scene: fn()) {
  play(() => {
    keeper = stocked()
    for number in 7..=18 { keeper.send(Server.stock.add_card(number)) }
    scene()
  })
}

// This is called for each of two users, on one server.
fn set_up_users(name: Str) -> Customer {
  ((user, user_id), (friend, friend_id)) = (invited(name), invited("friend-{name}"))
  (signed_out, keeper) = (joined("old-{name}"), signed_in("keeper"))
  expect signed_out.post("/_calls/sign_out", "").status() == 204
  (leaver, leaver_id) = invited("left-{name}", :keeper)
  use_the_cupboard(user, name)
  kit = kit_for(name)
  pass_on(user, kit, friend, friend_id, only_copy(first_card_for(name) + 2))
  pass_on(friend, kit, user, user_id, none, card: if is_first(name) { 7 } else { 8 })
  borrow(friend, ["Wren"], card: if is_first(name) { 9 } else { 10 })
  left_behind = use_spares(user, keeper, name, friend_id)
  station.check_in(keeper, "Wren")
  found = ClearCard { number: if is_first(name) { 11 } else { 12 }, recorder: "Wren" }
  keeper.send(Server.card_box.put_in(item_id(keeper, "Wren"), found.number))
  keeper.send(Server.cupboard.hold_for(found, friend_id))
  keeper.send(Server.cupboard.mark_moved(if is_first(name) { 2 } else { 8 }))
  keeper.send(Server.spares.check_in(left_behind))
  lost_cards.lose(keeper, found.number)
  _ = lost_cards.find(keeper, found.number)
  Customer {
    people: [user, friend],
    staff: [copy keeper],
    staff_only: [
      "/_calls/people/*", "/_calls/stock/*", "/_calls/cupboard/*", "/_calls/logbook/*",
      "/_calls/spares/check_in", "/_calls/lost_cards/*",
    ],
    refused: [(signed_out, "/_calls/account/me /_calls/catalog/*")],
    leavers: [(leaver, keeper.new_call(Server.people.set_disabled(leaver_id, true)))],
  }
}

fn is_first(name: Str) -> Bool { name == access_test.names[0] }

fn kit_for(name: Str) -> [Str; 2] {
  if is_first(name) { ["Heron", "Fluffy"] } else { ["Robin", "Lanky"] }
}

fn first_card_for(name: Str) -> Int {
  if is_first(name) { 1 } else { 4 }
}

fn pass_on(
  giver: TestClient,
  kit: [Str],
  taker: TestClient,
  taker_id: Str,
  answer: CardAnswer?,
  card: Int? = none,
) {
  ids = booking_ids(giver, kit)
  giver.send(Server.handovers.offer(ids, taker_id, answer))
  taker.send(Server.handovers.call_off(ids))
  giver.send(Server.handovers.offer(ids, taker_id, none))
  station.take_over(taker, card)
}

// Makes each call once, and leaves the reporter with a booking, a loan and cards at each stage.
fn use_the_cupboard(user: TestClient, name: Str) {
  (kit, first_card) = (kit_for(name), first_card_for(name))
  envelope = if is_first(name) { 1 } else { 7 }
  book(user, kit, 9, 9)
  user.send(Server.bookings.cancel(booking_ids(user, kit)))
  borrow(user, kit, card: first_card)
  give_back(user, kit, only_copy(first_card))
  _ = user.send(Server.notes.rewrite(envelope, Edit.of("", "An interview by {name}")))
  user.send(Server.used_cards.confirm_copied(envelope))
  borrow(user, kit, card: first_card + 1)
  user.send(Server.returns.take_card_out(booking_ids(user, kit)[0], copied(first_card + 1)))
  user.send(Server.carrying.put_away(Seen.of(user.send(Server.today.mine()).carried[0].sighting)))
  user.send(Server.used_cards.hold_after_all(first_card + 1))
  user.send(Server.spares.sign_out([first_card + 2]))
  user.send(Server.card_box.put_in_loan(item_id(user, kit[0]), first_card + 2))
  user.send(Server.extensions.keep_until(booking_ids(user, kit), station.monday_morning + 1))
  book(user, kit, 9, 9)
}

// Leaves the reporter with three spares, and returns one of them.
fn use_spares(user: TestClient, keeper: TestClient, name: Str, friend_id: Str) -> Seen<Sighting> {
  (ids, first_card) = (booking_ids(user, kit_for(name)), if is_first(name) { 13 } else { 16 })
  user.send(Server.spares.sign_out([first_card]))
  user.send(Server.spares.hand_in(station.sighted(keeper, first_card), false))
  user.send(Server.spares.sign_out([first_card, first_card + 1, first_card + 2]))
  user.send(Server.handovers.offer(ids, friend_id, copied(if is_first(name) { 7 } else { 8 }), [
    first_card,
    first_card + 2,
  ]))
  user.send(Server.handovers.call_off(ids))
  station.sighted(keeper, first_card + 1)
}
