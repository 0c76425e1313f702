// Ann and the keeper take steps at random with one used card, and put it wherever a screen tells
// them to. These tests follow the card itself, and never ask the server where it is.
import random
import test_tabs { BrowserTab, css }
import server/scenarios { wait }
import ./carrying { Cast, until_noon }
import ./cupboard
import ./lost_cards
import ./main { play }
import ./station { Occasion, answering_call, copied, only_copy, sighted }
import ./used_cards

with scenarios, test_tabs

type Spot = pocket | tray | envelope

type Step = release | take_back | hand_in | move_to_envelope | lose | find

type Trail {
  cast: Cast,
  card_screens: List<BrowserTab>,  // Ann's and the keeper's, which stay open
  cupboard: BrowserTab,
  spot: Spot,  // If it's lost, this is where it last was.
  is_held: Bool,
  is_lost: Bool = false,
}

// Takes card 1 out of Heron. With no `occasion`, the keeper does that at a check-in.
fn Trail.new(occasion: Occasion?, is_only_copy: Bool) -> Trail {
  cast = until_noon()
  if occasion is some(it) {
    answer = if is_only_copy { only_copy(1) } else { copied(1) }
    cast.ann.send(answering_call(cast.ann, it, answer, cast.bo_id))
  } else {
    station.check_in(cast.keeper, "Heron")
  }

  var trail = Trail {
    card_screens: [cast.ann.open_tab("/cards/1"), cast.keeper.open_tab("/cards/1")],
    cupboard: cast.keeper.open_tab("/cupboard"),
    cast,
    spot: :pocket,
    is_held: is_only_copy or occasion is none,
  }

  if occasion is none | some(:returning) { trail.put_as_told(trail.card_screens[0].screen()) }
  trail
}

fn Trail.put_as_told(edit self, words: Str) {
  (is_tray, is_envelope) = (words.contains("in the wiping tray"), words.contains("in envelope 1"))
  expect is_tray != is_envelope
  @spot = if is_tray { :tray } else { :envelope }
}

fn Trail.can_take(self, step: Step) -> Bool {
  match step {
    :release => @is_held
    :take_back => not @is_held
    :hand_in => @spot is :pocket and not @is_lost
    :move_to_envelope => @spot is :tray and @is_held and not @is_lost
    :lose => not @is_lost
    :find => @is_lost
  }
}

fn Trail.follow(edit self, step: Step) {
  Cast { keeper, ann, .. } = copy @cast
  match step {
    :release => {
      ann.send(Server.used_cards.confirm_copied(1))
      @is_held = false
    }
    :take_back => {
      ann.send(Server.used_cards.hold_after_all(1))
      @is_held = true
    }
    :hand_in => {
      @put_as_told(@cupboard.texts(css("[aria-label='With reporters']"))[0])
      ann.send(Server.carrying.put_away(sighted(keeper, 1)))
    }
    :move_to_envelope => {
      keeper.send(Server.cupboard.mark_moved(1))
      @spot = :envelope
    }
    :lose => {
      lost_cards.lose(keeper, 1)
      @is_lost = true
    }
    :find => {
      @put_as_told(lost_cards.find(keeper, 1))
      @is_lost = false
    }
  }

  // Either of them may act on an open screen at any time, but nobody is relied on to take a card
  // out of the tray unless they say that they have.
  wait(3s)
  if @card_screens.any(tab => tab.has_text(css("h1"), "tray")) { @spot = :tray }
}

test "wherever the screens send a card, the keeper is asked to move it just while it's held in the tray" {
  set_time_limit(5m)
  occasion: Occasion? = each(none, some(Occasion.returning), some(:swapping), some(:passing_on))
  (is_only_copy, seed) = (each(true, false), each(1, 2, 3))
  play(() => {
    var trail = Trail(occasion, is_only_copy), dice = random.new(seed)
    for _ in 0..15 {
      possible = Step.all.filter(step => trail.can_take(step))
      trail.follow(possible[dice.below(possible.size)])
      expect trail.cupboard.is_visible("Move card 1 from the wiping tray to envelope 1")
        == (trail.is_held and trail.spot is :tray and not trail.is_lost)
    }
  })
}
