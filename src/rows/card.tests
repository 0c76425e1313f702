test "a card that an earlier release said they may still have starts as carried" {
  (was_away, is_unmoved) = (each(true, false), each(true, false))
  since = time.Date { year: 2027, month: 3, day: 1 }
  carry: Carry? = if was_away { Carry { since, serial: 0 } } else { none }
  expect Envelope.upgrade(EnvelopeV1 {
    number: 4,
    reporter_id: "ann",
    since,
    was_away,
    asked_on: since,
    is_unmoved,
  }) == Envelope { number: 4, reporter_id: "ann", since, carry, asked_on: since, is_unmoved }

  expect Release.upgrade(ReleaseV1 { reporter_id: "ann", since, envelope: 4, was_away, is_unmoved })
    == Release { reporter_id: "ann", since, envelope: 4, carry, is_unmoved }
}
