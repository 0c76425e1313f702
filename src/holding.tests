// A keeper holds a card that's listed as clear, since it turns out to have an interview on it.
import calls { Seen }
import tasks
import test_tabs { BrowserTab, css }
import server/scenarios { TestClient, checkpoint }
import ./card_box { ClearCard }
import ./cupboard
import ./letters { mail_to }
import ./logbook
import ./main { play }
import ./people { invited }
import ./station {
  book, borrow, clear_numbers, collect, copied, give_back, item_id, only_copy, stocked,
}
import ./stock
import ./used_cards
import ./pick_up

with scenarios, test_tabs

// Goes as far as the question of whether that's the right card and person.
pub fn begin_holding(keeper: TestClient, number: Int, name: Str) -> BrowserTab {
  tab = keeper.open_tab("/cupboard")
  tab.click("Hold a clear card")
  tab.click("Card {number}")
  tab.type(css("[role=combobox]"), name)
  tab.press("tab")
  tab.click("Hold it for them")
  tab
}

// For a card that's in the box.
fn hold(keeper: TestClient, number: Int, reporter_id: Str) {
  keeper.send(Server.cupboard.hold_for(ClearCard { number, recorder: none }, reporter_id))
}

test "the keeper holds a clear card for a reporter, and it's then a held card like any other" {
  play(() => {
    (keeper, (ann, _), (_, bo_id)) = (stocked(), invited("ann"), invited("bo"))
    keeper.send(Server.card_box.put_in(item_id(ann, "Heron"), 2))
    (since, tab) = (checkpoint(), begin_holding(keeper, 2, "ann"))
    expect tab.is_visible("Hold card 2 for ann?")
    tab.click("Not now")
    expect clear_numbers(ann).size == 6
    tab.click("Hold it for them")
    tab.click("Hold it")
    expect tab.texts(css("h1")) == ["Put card 2 in envelope 1"]
    expect clear_numbers(ann) == [1, 3, 4, 5, 6]
    expect ann.open_tab("/equipment").texts(css("[aria-label=Heron] .status"))
      == ["Needs a clear card"]
    expect mail_to("ann", since) == [
      "Keeper has held card 2 for you. It's safe in envelope 1 until you say that its audio is copied.",
    ]
    line = copy keeper.send(Server.logbook.latest()).lines[0]
    expect "{line.who}, {line.thing}: {line.action}"
      == "Keeper, Card 2: Sealed it in envelope 1 for ann"

    expect hold(keeper, 2, bo_id) fails e and e.message.starts_with("Card 2 isn't clear")
    expect keeper.send(Server.cupboard.mark_for_wiping(2)) fails e
      and e.message.starts_with("Don't wipe card 2.")
    expect keeper.send(Server.stock.remove_card(2)) fails e
      and e.message.contains("can't be removed")
    book(ann, ["Heron"], 0, 0)
    expect collect(ann, ["Heron"], card: 2) fails e and e.message.starts_with("Card 2 isn't clear")

    hers = ann.open_tab("/")
    hers.click("Edit the note for envelope 1")
    hers.type("Who did you interview?", "Mrs Okafor")
    hers.click("Save note")
    expect hers.texts(css(".note")) == ["Mrs Okafor"]
    hers.click("I've copied envelope 1")
    hers.click("Yes, it can be wiped")
    expect keeper.open_tab("/cupboard").texts(css("[aria-label='Safe to wipe'] h3"))
      == ["Card 2, from envelope 1"]
  })
}

test "the keeper can hold a card from the box for herself" {
  play(() => {
    (keeper, since) = (stocked(), checkpoint())
    tab = begin_holding(keeper, 5, "Keeper")
    tab.click("Hold it")
    expect tab.texts(css("h1")) == ["Put card 5 in envelope 1"]
    expect mail_to("keeper", since).size == 1
    keeper.send(Server.used_cards.confirm_copied(1))
  })
}

test "a hold is refused, and uses no envelope, unless a keeper asks, of a clear card, for a member" {
  play(() => {
    (keeper, (ann, ann_id), (bo, _), (_, cy_id)) =
      (stocked(), invited("ann"), invited("bo"), invited("cy"))
    for answer in [only_copy(1), copied(2), copied(3)] {
      borrow(ann, ["Heron"], card: answer.number)
      give_back(ann, ["Heron"], answer)
    }

    keeper.send(Server.cupboard.mark_for_wiping(3))
    borrow(ann, ["Heron"], card: 4)
    keeper.send(Server.people.set_disabled(cy_id, true))
    keeper.send(Server.people.invite("di", "di@example.com", :reporter))
    di_id = copy keeper.send(Server.people.list()).filter(it => it.is_invited)[0].id

    expect hold(bo, 5, ann_id) fails e and e.kind is :forbidden
    for number in 1..=4 {
      expect hold(keeper, number, ann_id) fails e
        and e.message == "Card {number} isn't clear, so it can't be held."
    }

    expect hold(keeper, 7, ann_id) fails e and e.kind is :not_found
    for id in [cy_id, di_id, "nobody"] {
      expect hold(keeper, 5, id) fails e and e.message == "Choose someone who can sign in."
    }

    hold(keeper, 5, ann_id)
    expect ann.send(Server.used_cards.one(5)).envelope == 2
  })
}

test "if a card is picked up just as it's held, exactly one of those happens" {
  keepers_turn = each(0, 1)
  play(() => {
    (keeper, (_, ann_id), (bo, _)) = (stocked(), invited("ann"), invited("bo"))
    book(bo, ["Heron"], 0, 0)
    taking = Server.pick_up.take_kit(station.booking_ids(bo, ["Heron"]), 1, Seen.of(none))
    replies = tasks.map_index(2, i => if i == keepers_turn {
      keeper.post_call(Server.cupboard.hold_for(ClearCard { number: 1, recorder: none }, ann_id))
    } else {
      bo.post_call(taking)
    })

    expect replies.count(reply => reply.status() == 200) == 1
  })
}
