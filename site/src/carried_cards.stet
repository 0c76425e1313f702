// The cards that people have with them, each with a way to say that it's back.
import calls
import router
import widgets/dialog
import widgets/toasts
import /share/wording
import /src/carrying { CarriedCard }
import /src/spares
import /src/today
import ./layout { Shell }
import ./lost_card_buttons { ReportLost }
import ./pictures { CardPicture }

// A reporter comes here from returning a recorder, while they're still at the cupboard.
view CarryingScreen() at "/carrying" in Shell {
  live mine = await Server.today.mine()

  <title>"Hand in your cards"</title>
  <div class="page steps">
    <h1>"Hand in your cards"</h1>
    if @mine.carried.is_empty() {
      <p class="empty">"You aren't carrying any cards."</p>
    } else {
      <OwnCarriedCards cards={@mine.carried}/>
    }
    <a class="button big" href="/">
      if @mine.carried.is_empty() { "Done" } else { "Not now" }
    </a>
  </div>
}

pub view OwnCarriedCards(cards: List<CarriedCard>) {
  <section aria-label="Cards with you">
    <h2>"Cards with you"</h2>
    for card in cards {
      <Carried card={card} title="Card {card.number}">
        if card.status is not :spare {
          <PutAway card={card} label="Hand in card {card.number}"/>
        } else if not card.is_on_offer {
          <div class="actions">
            <a class="button" href="/spares/{card.number}" aria-label="Hand in card {card.number}">
              "Hand it in"
            </a>
          </div>
        }
      </Carried>
    }
  </section>
}

pub view AllCarriedCards(cards: List<CarriedCard>) {
  <section class="carried" aria-label="With reporters">
    <h2>"With reporters"</h2>
    <div class="carried-cards">
      for card in cards {
        <Carried card={card} title="Card {card.number}, with {card.carrier}">
          if card.status is :spare {
            <CheckInSpare card={card}/>
          } else {
            <PutAway card={card} label="Check in card {card.number}"/>
          }
          <div class="actions"><ReportLost position={card.position}/></div>
        </Carried>
      }
    </div>
  </section>
}

view Carried(card: CarriedCard, title: Str, children: view()) {
  <article class="card stack" class.held={card.status is :held}>
    <div class="thing">
      <CardPicture number={card.number}/>
      <div>
        <h3>{title}</h3>
        <p>"{wording.capitalized(card.status.name)}, and carried {wording.lasting(card.days)}"</p>
        if card.is_on_offer { <p>"It's on offer with a recorder."</p> }
      </div>
    </div>
    children()
  </article>
}

// A card that has an envelope stays in it even if it's released, since it may be taken back.
view PutAway(card: CarriedCard, label: Str) {
  live decision = calls.deciding_on(card.sighting)
  live destination: Text = if card.sighting.envelope is some(envelope) {
    "It goes in the cupboard in envelope {envelope}."
  } else {
    "It goes in the wiping tray."
  }

  fn put_away() {
    number = card.number
    if await dialog.confirm(
      "Is card {number} in the cupboard?",
      @destination,
      accept: "Yes, it's there",
      decline: "Not yet",
    ) {
      await Server.carrying.put_away(@decision.seen)
      toasts.show("Card {number} is in the cupboard.", kind: :success)
    }
  }

  <p>{@destination}</p>
  <div class="actions">
    <button aria-label={label} on.click={await put_away()}>"It's in the cupboard"</button>
  </div>
}

view CheckInSpare(card: CarriedCard) {
  live decision = calls.deciding_on(card.sighting)

  fn check_in() {
    number = card.number
    detail = "You can't answer for {card.carrier}, so it will go in an envelope."
    if await dialog.confirm(
      "Is card {number} back in the cupboard?",
      detail,
      accept: "Check it in",
    ) {
      await Server.spares.check_in(@decision.seen)
      router.push("/cards/{number}")
    }
  }

  <div class="actions">
    <button aria-label="Check in card {card.number}" on.click={await check_in()}>
      "Check it in"
    </button>
  </div>
}
