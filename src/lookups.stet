// Finding rows by the item that they're about, for the rules and the mutations alike.
part of state

// The card that's in a recorder, with its number.
pub fn State.card_in(self, recorder_id: Str) -> (Int, Card)? {
  @cards.find(it => it.recorder, recorder_id)
}

pub fn State.card_number_in(self, recorder_id: Str) -> Int? {
  @card_in(recorder_id).map(((number, _)) => number)
}

// Where a card is, unless it's lost.
pub spec fn State.place_of(self, number: Int) -> Place? {
  stocked = @cards.row(number) else return none
  if stocked.lost_on is none { stocked.place } else { none }
}

// The spares that a reporter is carrying, with their numbers, in order.
pub fn State.spares_of(self, reporter_id: Str) -> List<(Int, Spare)> {
  claim every number: Int {
    if @place_of(number) is some(:signed_out(spare)) and spare.reporter_id == reporter_id {
      result.has((number, spare))
    }
  }

  // Offers and the forecast get their spares from here.
  claim every (number, _) in result { @place_of(number) is some(:signed_out(_)) }

  @cards.all_with_key(it => it.spare, reporter_id).to_list().filter_map(((number, theirs)) => {
    :signed_out(spare) = theirs.place else return none
    (number, spare)
  })
}

// The loan that a spare is on offer with, if it is.
pub fn State.offer_of(self, spare: Spare) -> Booking? {
  loan = try @bookings.get(try spare.offered_with)
  if loan.stage is :offered(_) and loan.reporter_id == spare.reporter_id { loan } else { none }
}

// The numbers of the spares that are on offer with this loan, in order.
pub fn State.spares_offered_with(self, id: Str, loan: Booking) -> List<Int> {
  if loan.stage is not :offered(_) { return [] }
  @spares_of(loan.reporter_id)
    .filter(((_, spare)) => spare.offered_with == id)
    .map(((number, _)) => number)
}

// The booking under which an item is out, with its id.
pub fn State.loan_of(self, item_id: Str) -> (Text, Booking)? {
  @bookings.find(it => it.out, item_id)
}

// Finds a booking of this item that overlaps `span`, other than the one that has `except_id`.
pub fn State.find_clash(self, except_id: Str, item_id: Str, span: Span) -> Booking? {
  // The rule and the mutations both call this, so only this claim would notice a mistake in it.
  claim (result is none) == @is_free(except_id, item_id, span)

  for (id, other) in @bookings.all_with_key(it => it.item, item_id).to_list() {
    if id != except_id and other.span.overlaps(span) { return other }
  }

  none
}

// No booking that has been made or moved since `earlier` overlaps another. A loop that saves
// bookings has this as its invariant.
pub spec fn State.adds_no_overlap(self, earlier: State) -> Bool {
  every id: Text {
    if @bookings.row(id) is some(saved) {
      (earlier.bookings.row(id) is some(was)
          and was.item_id == saved.item_id
          and was.span == saved.span)
        or @is_free(id, saved.item_id, saved.span)
    }
  }
}

pub spec fn State.is_free(self, except_id: Str, item_id: Str, span: Span) -> Bool {
  every id: Text {
    if @bookings.row(id) is some(other) and id != except_id and other.item_id == item_id {
      other.span.last < span.first or span.last < other.span.first
    }
  }
}

// Whether card `number` is held for this reporter, in this envelope.
pub spec fn State.is_held_for(self, reporter_id: Str, number: Int, envelope: Int) -> Bool {
  @cards.row(number)?.place is some(:held(held))
    and held.reporter_id == reporter_id
    and held.number == envelope
}

// Whether card `number` was this reporter's spare, and hasn't left their pocket.
pub spec fn State.keeps_spare(self, earlier: State, number: Int, reporter_id: Str) -> Bool {
  earlier.place_of(number) is some(:signed_out(was))
    and @place_of(number) is some(:signed_out(spare))
    and was.reporter_id == reporter_id
    and spare.reporter_id == reporter_id
    and spare.carry == was.carry
}

// Whether card `number` is out with this reporter, in this recorder.
pub spec fn State.has_lent(self, number: Int, reporter_id: Str, recorder_id: Str) -> Bool {
  @place_of(number) is some(:lent(loan))
    and loan.reporter_id == reporter_id
    and loan.recorder_id == recorder_id
}

// Each card that has changed since `earlier` was clear or this reporter's to take, and they have it
// now, or else it's still clear. A loop that lends cards has this as its invariant.
pub spec fn State.only_gives_cards_to(self, earlier: State, reporter_id: Str) -> Bool {
  every number: Int {
    is_same = earlier.cards.row(number) == @cards.row(number)
    is_same or match (earlier.place_of(number), @place_of(number)) {
      (some(:in_box | :loaded(_)), some(:in_box)) => true
      (some(:in_box | :loaded(_)), some(:lent(loan))) => loan.reporter_id == reporter_id
      (some(:in_box), some(:signed_out(spare))) => spare.reporter_id == reporter_id
      (
        some(:signed_out(spare)),
        some(
          :lent(Loan { reporter_id: taker_id, .. })
            | :signed_out(Spare { reporter_id: taker_id, .. })
        ),
      ) => taker_id == reporter_id and earlier.may_have(spare, reporter_id)
      else => false
    }
  }
}

spec fn State.may_have(self, spare: Spare, reporter_id: Str) -> Bool {
  if @offer_of(spare) is some(offer) {
    offer.stage == :offered(reporter_id)
  } else {
    spare.reporter_id == reporter_id
  }
}

// If any of these bookings was of a recorder, `card` is now out in it with this reporter.
pub spec fn State.has_lent_with(
  self,
  earlier: State,
  booking_ids: [Text],
  card: Int?,
  reporter_id: Str,
) -> Bool {
  every id in booking_ids {
    if earlier.recorder_booked_as(id) is some(recorder_id) {
      card is some(number) and @has_lent(number, reporter_id, recorder_id)
    }
  }
}

// The item of this booking, if it's a recorder.
pub spec fn State.recorder_booked_as(self, booking_id: Str) -> Text? {
  booked = @bookings.row(booking_id) else return none
  if @items.row(booked.item_id)?.kind is some(:recorder) { booked.item_id } else { none }
}

// No other card has changed, and no booking.
pub spec fn State.changes_only_card(self, earlier: State, number: Int) -> Bool {
  @cards.differs_only_at(earlier.cards, number) and identical(@bookings, earlier.bookings)
}

// This covers any table that's added later too.
pub spec fn State.differs_only_in_notes(self, other: State) -> Bool {
  identical(self, State { ..other, notes: @notes })
}

// Whether this reporter has the item booked for just this span, if there's an item.
pub spec fn State.has_booked(self, reporter_id: Str, item_id: Text?, span: Span) -> Bool {
  item_id is none or any id: Text {
    @bookings.row(id) is some(saved)
      and saved.reporter_id == reporter_id
      and saved.item_id == item_id
      and saved.span == span
  }
}

// Every booking that wasn't this reporter's is as it was.
pub spec fn State.leaves_others_bookings(self, earlier: State, reporter_id: Str) -> Bool {
  every id: Text {
    if earlier.bookings.row(id) is some(was) and was.reporter_id != reporter_id {
      @bookings.row(id) == was
    }
  }
}

// Every booking that hadn't begun by `now`, and hadn't been picked up, is as it was. Each mutation
// that changes a booking claims this, unless it's asked to cancel one or pick one up.
pub spec fn State.leaves_bookings_to_come(self, earlier: State, now: Slot) -> Bool {
  every id: Text {
    if earlier.bookings.row(id) is some(was) and was.stage is :booked and was.span.first > now {
      @bookings.row(id) == was
    }
  }
}
