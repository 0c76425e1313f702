import tasks
import server/scenarios { anonymous, kill, move_clock, start }
import ./account { joined }
import ./main { play }
import ./station {
  book, booked_by, booking_call, booking_ids, item_id, set_in_service, span, stocked,
}
import ./catalog

with scenarios

test "an overlapping booking is refused, and the first is untouched" {
  play(() => {
    (_, ann, bo) = (stocked(), joined("ann"), joined("bo"))
    book(ann, ["Heron"], 3, 5)
    before = ann.send(Server.catalog.list())
    for (first, last) in [(3, 5), (0, 3), (5, 8), (4, 4), (0, 9)] {
      expect book(bo, ["Heron"], first, last) fails e
        and e.message == "ann has already booked Heron for tomorrow, all day."
    }

    expect book(ann, ["Heron"], 4, 4) fails e and e.message.starts_with("You've already booked")
    expect ann.send(Server.catalog.list()) == before
  })
}

test "a keeper's booking doesn't push another aside" {
  play(() => {
    (keeper, ann) = (stocked(), joined("ann"))
    book(ann, ["Heron"], 3, 5)
    expect book(keeper, ["Heron"], 0, 9) fails e and e.message.starts_with("ann has already booked")
    expect booked_by(ann, "Heron") == ["ann 3-5"]
  })
}

test "bookings that only touch, or are of different items, are accepted" {
  play(() => {
    (_, ann, bo) = (stocked(), joined("ann"), joined("bo"))
    book(ann, ["Heron"], 3, 5)
    book(bo, ["Heron"], 6, 6)
    book(bo, ["Heron"], 0, 2)
    book(bo, ["Wren"], 3, 5)
    expect booked_by(ann, "Heron") == ["bo 0-2", "ann 3-5", "bo 6-6"]
  })
}

test "if the microphone is taken, the recorder isn't booked either" {
  play(() => {
    (_, ann, bo) = (stocked(), joined("ann"), joined("bo"))
    book(ann, ["Fluffy"], 1, 1)
    expect book(bo, ["Heron", "Fluffy"], 0, 2) fails e and e.message.contains("booked Fluffy")
    expect booked_by(bo, "Heron").is_empty()
  })
}

test "of four reporters who book one recorder at the same time, exactly one gets it" {
  play(() => {
    _ = stocked()
    reporters = ["ann", "bo", "cy", "di"].map(name => joined(name))
    call = booking_call(reporters[0], ["Heron"], 1, 2)
    replies = tasks.map_index(reporters.size, i => reporters[i].post_call(call))
    expect replies.count(reply => reply.status() == 200) == 1
    expect booked_by(reporters[0], "Heron").size == 1
  })
}

test "a booking is saved once, even if the server crashes or its disk fails" {
  set_time_limit(2m)
  play(() => {
    (_, ann) = (stocked(), joined("ann"))
    call = booking_call(ann, ["Heron", "Fluffy"], 1, 2)
    same_call = ann.with_header("idempotency-key", "first-booking")
    _ = simulate(() => same_call.post_call(call))
    same_call.send(call)
    expect booked_by(ann, "Heron") == ["ann 1-2"] and booked_by(ann, "Fluffy") == ["ann 1-2"]
  })
}

test "a booking can't be in the past, too long, too far ahead, empty or of something broken" {
  play(() => {
    (keeper, ann) = (stocked(), joined("ann"))
    expect book(ann, ["Heron"], -1, 0) fails e and e.message.contains("already passed")
    expect book(ann, ["Heron"], 0, 42) fails e and e.message.contains("at most 14 days")
    expect book(ann, ["Heron"], 543, 543) fails e and e.message.contains("180 days")
    book(ann, ["Heron"], 0, 41)
    book(ann, ["Heron"], 542, 542)
    expect book(ann, [], 0, 0) fails e and e.message.starts_with("Choose a recorder")
    expect ann.send(Server.bookings.book(span(0, 0), item_id(ann, "Fluffy"), none)) fails e
      and e.message == "Fluffy isn't a recorder."
    set_in_service(keeper, "Wren", false)
    expect book(ann, ["Wren"], 0, 0) fails e and e.message == "Wren is out of service."
    expect anonymous().send(booking_call(ann, ["Robin"], 0, 0)) fails e and e.kind is :signed_out
  })
}

test "the station's time zone decides what has passed" {
  play(() => {
    (_, ann) = (stocked(), joined("ann"))
    kill()
    start(["TZ=JST-9"])  // It's 6 pm there.
    expect book(ann, ["Heron"], 1, 2) fails e and e.message.contains("already passed")
    book(ann, ["Heron"], 2, 2)
  })
}

test "only its reporter or a keeper can cancel a booking" {
  play(() => {
    (keeper, ann, bo) = (stocked(), joined("ann"), joined("bo"))
    for canceler in [copy ann, keeper] {
      book(ann, ["Heron"], 3, 5)
      canceling = Server.bookings.cancel(booking_ids(ann, ["Heron"]))
      expect bo.send(canceling) fails e and e.kind is :forbidden
      canceler.send(canceling)
      expect booked_by(ann, "Heron").is_empty()
    }
  })
}

test "a booking that's never picked up is no longer listed once it has ended" {
  play(() => {
    (_, ann) = (stocked(), joined("ann"))
    book(ann, ["Heron"], 0, 0)
    move_clock(3h)
    expect booked_by(ann, "Heron").is_empty()
  })
}
