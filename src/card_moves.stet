// The ways to change a card. `State.rules` knows who made a change, but not what they asked for, so
// a slip in any of a reporter's own calls could give up their card. To rule that out, a release has
// to be counted, and main.stet lists the mutations that may count one. So does a spare that's
// cleared.
part of state

pub fn State.move_card(edit self, number: Int, place: Place) {
  proved require place is not :copied(_)

  @cards.put(number, Card { place })
}

pub fn State.release_card(edit self, number: Int, release: Release) {
  @releases.add_one()
  @cards.put(number, Card { place: :copied(release) })
}

pub fn State.clear_spare(edit self, number: Int) {
  @releases.add_unused_spare()
  @cards.put(number, Card { place: :in_box })
}

pub fn State.begin_carry(edit self, today: time.Date) -> Carry {
  @last_carry += 1
  Carry { since: today, serial: @last_carry }
}

// For a used card that has reached the cupboard. It stays held or released, as it was.
pub fn State.end_carry(edit self, number: Int) {
  place: Place = match @cards.get(number)?.place {
    some(:held(envelope)) => :held(Envelope { ..envelope, carry: none })
    some(:copied(release)) => :copied(Release { ..release, carry: none })
    else => panic("only a used card is put away")
  }

  @cards.put(number, Card { place })
}

pub fn State.remove_card(edit self, number: Int) { @cards.remove(number) }
