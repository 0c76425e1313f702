// The ways to change a card. `State.rules` knows who made a change, but not what they asked for, so
// a slip in any of a reporter's own calls could give up their card. To rule that out, a release has
// to be counted, and main.stet lists the mutations that may count one. So does a spare that's
// cleared. Only `lose_card` and `find_card` change whether a card is lost.
part of state

pub fn State.move_card(edit self, number: Int, place: Place) {
  proved require place is not :copied(_)

  @set_place(number, place)
}

pub fn State.release_card(edit self, number: Int, release: Release) {
  @releases.add_one()
  @set_place(number, :copied(release))
}

pub fn State.clear_spare(edit self, number: Int) {
  @releases.add_unused_spare()
  @set_place(number, :in_box)
}

pub fn State.begin_carry(edit self, today: time.Date) -> Carry {
  @last_carry += 1
  Carry { since: today, serial: @last_carry }
}

// For a used card that has reached the cupboard. It stays held or released, as it was.
pub fn State.end_carry(edit self, number: Int) {
  place: Place = match @cards.get(number)?.place {
    some(:held(envelope)) => :held(Envelope { ..envelope, carry: none })
    some(:copied(release)) => :copied(Release { ..release, carry: none })
    else => panic("only a used card is put away")
  }

  @set_place(number, place)
}

pub fn State.lose_card(edit self, number: Int, today: time.Date) {
  _ = @cards.update(number, lost => { lost.lost_on = today })
}

// This leaves it in the place that it was lost from.
pub fn State.find_card(edit self, number: Int) {
  _ = @cards.update(number, found => { found.lost_on = none })
}

pub fn State.remove_card(edit self, number: Int) { @cards.remove(number) }

fn State.set_place(edit self, number: Int, place: Place) {
  @cards.put(number, Card { place, lost_on: @cards.get(number)?.lost_on })
}
