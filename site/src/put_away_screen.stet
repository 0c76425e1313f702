// What to do with a card that has just come out of a recorder. It has an address of its own, so
// that the envelope's number is still there after a reload.
import /share/wording
import /src/catalog
import /src/today
import /src/used_cards { UsedCard }
import ./layout { Shell }
import ./pictures { CardPicture, EnvelopePicture }
import ./put_in_screen { PutInForm }

// The link says whether the recorder is on loan, since the card may be handed in meanwhile.
view PutAwayScreen(
  number: Int,
  recorder: Text = "",
  on_loan: Bool = false,
  handing_in: Bool = false,
) at "/cards/{number}" in Shell {
  live card = await Server.used_cards.one(number)
  live shelves = await Server.catalog.list()
  live emptied = @shelves.listings.first_where(it => it.gear.id == recorder and it.takes_my_card)
  live mine = await Server.today.mine()
  live is_at_cupboard = @card.is_mine and (handing_in or (recorder != "" and not on_loan))
  live to_hand_in: List<Int> = if @is_at_cupboard { @mine.carried.map(it => it.number) } else { [] }
  live back: Href = if not @to_hand_in.is_empty() {
    "/carrying"
  } else if @card.is_mine {
    "/"
  } else {
    "/cupboard"
  }

  <title>"Card {number}"</title>
  <div class="page steps">
    if @card.is_lost {
      <div class="hero" class.held={@card.is_held}>
        <CardPicture number={number}/>
        <h1>"Card {number} is lost"</h1>
        <p>"If it turns up, give it to a keeper."</p>
        if @card.is_held {
          whom = if @card.is_mine { "you" } else { @card.reporter }
          <p>"It's held for {whom}, so nobody can lend or wipe it."</p>
        }
      </div>
    } else if @card.envelope is some(envelope) {
      <EnvelopeSteps card={@card} envelope={envelope}/>
    } else {
      <div class="hero safe-to-wipe">
        <CardPicture number={number}/>
        if @card.is_carried {
          <h1>"Keep card {number} until you hand it in"</h1>
          <p>
            "Keep it apart from the clear cards. When you're at the cupboard, hand it in on your Today screen."
          </p>
        } else {
          <h1>"Put card {number} in the wiping tray"</h1>
        }
        <SecondThoughts/>
      </div>
    }
    if not @to_hand_in.is_empty() {
      <p class="alert primary">
        "You still have {wording.cards(@to_hand_in)} to hand in. That's next."
      </p>
    }
    if @emptied is some(listing) {
      <p class="alert">"{listing.gear.name} is ready again as soon as it has a clear card."</p>
      <PutInForm recorder_id={recorder} is_on_loan={on_loan} back={@back}/>
    }
    <a class="button big" href={@back}>
      if @emptied is none { "Done" } else { "Leave it empty" }
    </a>
  </div>
}

// A released card goes in its envelope too, since that's where it's held if it's taken back.
view EnvelopeSteps(card: UsedCard, envelope: Int) {
  live who_says: Text = if card.is_mine { "you say" } else { "{card.reporter} says" }

  <div class="hero" class.held={card.is_held} class.safe-to-wipe={not card.is_held}>
    <EnvelopePicture number={envelope}/>
    <h1>"Put card {card.number} in envelope {envelope}"</h1>
    <p>
      "Write " <strong>"{envelope}"</strong> " on an envelope, and seal the card in it. "
      if card.is_carried {
        "Bring it to the cupboard when you're next in. Then hand it in on your Today screen."
      } else {
        "Leave it in the cupboard."
      }
    </p>
    if card.is_held {
      if card.is_unmoved {
        <p>"If it's in the wiping tray and you aren't there, the keeper will move it."</p>
      }
      <p>"Nobody can lend or wipe it until {@who_says} that the audio is copied."</p>
    } else {
      <p>"It stays in its envelope, even though {@who_says} that it can be wiped."</p>
      if card.is_mine { <SecondThoughts/> }
    }
  </div>
}

view SecondThoughts() {
  <p>
    "Spoke too soon? You can take it back on your Today screen, until the keeper marks it for wiping."
  </p>
}
