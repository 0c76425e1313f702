// What to do with a card that has just come out of a recorder. It has an address of its own, so
// that the envelope's number is still there after a reload.
import /share/wording
import /src/account
import /src/catalog
import /src/today
import /src/used_cards { UsedCard }
import ./layout { Shell }
import ./pictures { CardPicture, EnvelopePicture }
import ./put_in_screen { PutInForm }

// The link says whether the recorder is on loan, since the card may be handed in meanwhile.
view PutAwayScreen(
  number: Int,
  recorder: Text = "",
  on_loan: Bool = false,
  handing_in: Bool = false,
) at "/cards/{number}" in Shell {
  live me = await Server.account.me()
  live shelves = await Server.catalog.list()
  live emptied = @shelves.listings.first_where(it => it.gear.id == recorder and it.takes_my_card)
  live mine = await Server.today.mine()
  live own = @mine.cards.first_where(it => it.number == number)

  // This is refused once the card has moved on. Awaiting it would then take the whole screen away,
  // while they're saying which card is in the recorder.
  live seen = Server.used_cards.one(number)
  live card = if @own is none { @seen } else { @own }
  var was_mine = @own is not none or not @me.is_keeper

  live is_at_cupboard = @was_mine and (handing_in or (recorder != "" and not on_loan))
  live to_hand_in: List<Int> = if @is_at_cupboard { @mine.carried.map(it => it.number) } else { [] }
  live back: Href = if not @to_hand_in.is_empty() {
    "/carrying"
  } else if @was_mine {
    "/"
  } else {
    "/cupboard"
  }

  <title>"Card {number}"</title>
  <div class="page steps">
    if @card is some(waiting) {
      <CardSteps card={waiting}/>
    } else if @seen.failure?.kind is some(:not_found) {
      <div class="hero">
        <CardPicture number={number}/>
        <h1>"There's nothing more to do with card {number}"</h1>
      </div>
    }
    if not @to_hand_in.is_empty() {
      <p class="alert primary">
        "You still have {wording.cards(@to_hand_in)} to hand in. That's next."
      </p>
    }
    if @emptied is some(listing) {
      <p class="alert">"{listing.gear.name} is ready again as soon as it has a clear card."</p>
      <PutInForm recorder_id={recorder} is_on_loan={on_loan} back={@back}/>
    }
    <a class="button big" href={@back}>
      if @emptied is none { "Done" } else { "Leave it empty" }
    </a>
  </div>
}

view CardSteps(card: UsedCard) {
  if card.is_lost {
    <div class="hero" class.held={card.is_held}>
      <CardPicture number={card.number}/>
      <h1>"Card {card.number} is lost"</h1>
      <p>"If it turns up, give it to a keeper."</p>
      if card.is_held {
        whom = if card.is_mine { "you" } else { card.reporter }
        <p>"It's held for {whom}, so nobody can lend or wipe it."</p>
      }
    </div>
  } else if card.envelope is some(envelope) {
    <EnvelopeSteps card={card} envelope={envelope}/>
  } else {
    <div class="hero safe-to-wipe">
      <CardPicture number={card.number}/>
      if card.is_carried {
        <h1>"Keep card {card.number} until you hand it in"</h1>
        <p>
          "Keep it apart from the clear cards. When you're at the cupboard, hand it in on your Today screen."
        </p>
      } else {
        <h1>"Put card {card.number} in the wiping tray"</h1>
      }
      <SecondThoughts/>
    </div>
  }
}

// A released card goes in its envelope too, since that's where it's held if it's taken back.
view EnvelopeSteps(card: UsedCard, envelope: Int) {
  live who_says: Text = if card.is_mine { "you say" } else { "{card.reporter} says" }

  <div class="hero" class.held={card.is_held} class.safe-to-wipe={not card.is_held}>
    <EnvelopePicture number={envelope}/>
    <h1>"Put card {card.number} in envelope {envelope}"</h1>
    <p>
      "Write " <strong>"{envelope}"</strong> " on an envelope, and seal the card in it. "
      if card.is_carried {
        "Bring it to the cupboard when you're next in. Then hand it in on your Today screen."
      } else {
        "Leave it in the cupboard."
      }
    </p>
    if card.is_held {
      if card.is_unmoved {
        <p>"If it's in the wiping tray and you aren't there, the keeper will move it."</p>
      }
      <p>"Nobody can lend or wipe it until {@who_says} that the audio is copied."</p>
    } else {
      <p>"It stays in its envelope, even though {@who_says} that it can be wiped."</p>
      if card.is_mine { <SecondThoughts/> }
    }
  </div>
}

view SecondThoughts() {
  <p>
    "Spoke too soon? You can take it back on your Today screen, until the keeper marks it for wiping."
  </p>
}
