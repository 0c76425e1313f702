// The keeper's two piles of used cards: those that are safe to wipe, and those that aren't.
import widgets/dialog
import /share/wording
import /src/cupboard { MarkedCard }
import /src/used_cards { UsedCard }
import ./note_parts { NoteLine }
import ./own_cards { LostNotice }
import ./pictures { CardPicture, EnvelopePicture }

// These are held, so they have to come out of the tray before anything in it is wiped.
pub view TakenBack(cards: List<UsedCard>) {
  <section class="taken-back" aria-label="Taken back">
    <h2>"Taken back"</h2>
    for card in cards {
      if card.envelope is some(envelope) { <ToMove card={card} envelope={envelope}/> }
    }
  </section>
}

view ToMove(card: UsedCard, envelope: Int) {
  <article class="card stack held">
    <div class="thing">
      <CardPicture number={card.number}/>
      <div>
        <h3>"Move card {card.number} from the wiping tray to envelope {envelope}"</h3>
        <p>"Don't wipe it. {card.reporter} wants to keep it after all."</p>
      </div>
    </div>
    <div class="actions">
      <button
        class="primary"
        aria-label="Card {card.number} is in envelope {envelope}"
        on.click={await Server.cupboard.mark_moved(envelope)}
      >
        "It's in envelope {envelope}"
      </button>
    </div>
  </article>
}

pub view WipingTray(copied: List<UsedCard>, marked: List<MarkedCard>) {
  <section aria-label="Safe to wipe">
    <h2>"Safe to wipe"</h2>
    for card in marked { <Marked card={card}/> }
    for card in copied { <Copied card={card}/> }
    if marked.is_empty() and copied.is_empty() { <p class="empty">"There's nothing to wipe."</p> }
  </section>
}

view Copied(card: UsedCard) {
  <article class="card stack safe-to-wipe">
    <div class="thing">
      <CardPicture number={card.number}/>
      <div>
        <h3>{title(card.number, card.envelope)}</h3>
        <p>"{card.reporter} said {wording.days_ago(card.days)} that it can be wiped."</p>
        <Whereabouts card={card}/>
      </div>
    </div>
    <div class="actions">
      <button
        aria-label="Mark card {card.number} for wiping"
        on.click={await Server.cupboard.mark_for_wiping(card.number)}
      >
        "Mark for wiping"
      </button>
    </div>
  </article>
}

view Marked(card: MarkedCard) {
  fn mark_wiped() {
    number = card.number
    detail = "Anyone can borrow it once you say yes."
    if await dialog.confirm(
      "Have you formatted card {number}?",
      detail,
      accept: "Yes, it's wiped",
      decline: "Not yet",
    ) {
      await Server.cupboard.mark_wiped(number)
    }
  }

  <article class="card stack safe-to-wipe">
    <div class="thing">
      <CardPicture number={card.number}/>
      <div>
        <h3>{title(card.number, card.envelope)}</h3>
        <p>"It's marked for wiping. Format it, and put it in the box of clear cards."</p>
      </div>
    </div>
    <div class="actions">
      <button
        class="primary"
        aria-label="Card {card.number} is wiped"
        on.click={await mark_wiped()}
      >
        "It's wiped"
      </button>
    </div>
  </article>
}

fn title(number: Int, envelope: Int?) -> Text {
  if envelope is some(it) { "Card {number}, from envelope {it}" } else { "Card {number}" }
}

pub view HeldCards(cards: List<UsedCard>) {
  <section aria-label="Do not wipe">
    <h2>"Do not wipe"</h2>
    for card in cards {
      if card.envelope is some(envelope) { <Held card={card} envelope={envelope}/> }
    }
    if cards.is_empty() { <p class="empty">"No cards are held."</p> }
    <a class="button" href="/cupboard/hold">"Hold a clear card"</a>
  </section>
}

view Held(card: UsedCard, envelope: Int) {
  <article class="card stack held">
    <div class="thing">
      <EnvelopePicture number={envelope}/>
      <div>
        <h3>"Envelope {envelope}, with card {card.number}"</h3>
        <p>"Sealed for {card.reporter} {wording.days_ago(card.days)}"</p>
        <Whereabouts card={card}/>
      </div>
    </div>
    <NoteLine text={card.note}/>
    if card.asked_days_ago is some(days) {
      <p class="muted">"Last asked for {wording.days_ago(days)}"</p>
    }
    if card.asked_days_ago != 0 and not card.is_mine and not card.is_lost {
      <div class="actions">
        <button
          aria-label="Ask {card.reporter} for envelope {envelope}"
          on.click={await Server.cupboard.ask_for(envelope)}
        >
          "Ask {card.reporter} to copy it"
        </button>
      </div>
    }
  </article>
}

view Whereabouts(card: UsedCard) {
  if card.is_lost {
    <LostNotice/>
  } else if card.is_unmoved {
    <p class="muted">"It may still be in the wiping tray."</p>
  }
  if card.is_carried { <p class="muted">"{card.reporter} is carrying it."</p> }
}
