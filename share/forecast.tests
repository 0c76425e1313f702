fn level_with(clear: Size, needs: List<Slot>) -> Level {
  outlook(Supply { clear, to_wipe: 9, needs }, 10).level
}

expect level_with(0, []) is :none_left
expect level_with(1, []) is :low and level_with(2, []) is :low and level_with(3, []) is :enough
expect level_with(3, [11, 500_000]) is :enough
expect level_with(2, [12, 10, 3]) is :none_left  // They aren't in order, and one is a tie.

expect outlook(Supply { clear: 0, to_wipe: 0, needs: [] }, 0).explanation() == "No cards are clear."

expect outlook(Supply { clear: 1, to_wipe: 2, needs: [0, 0] }, 0).explanation()
  == "1 card is clear, with 2 bookings ahead of yours. The keeper can wipe 2 more."
