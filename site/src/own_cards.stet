// A reporter's used cards on the Today screen.
import router
import widgets/dialog
import widgets/toasts
import /share/wording
import /src/used_cards { UsedCard }
import ./note_parts { NoteEditor, NoteLine }
import ./pictures { CardPicture, EnvelopePicture }

pub view OwnCard(card: UsedCard) {
  if card.is_held and card.envelope is some(envelope) {
    <HeldCard card={card} envelope={envelope}/>
  } else {
    <CopiedCard card={card}/>
  }
}

view HeldCard(card: UsedCard, envelope: Int) {
  var is_editing = false

  fn confirm() {
    (number, asked_about) = (card.number, envelope)
    when = if card.is_lost {
      "be wiped if it turns up"
    } else if card.is_carried {
      "be wiped once you've handed it in"
    } else {
      "now be wiped"
    }

    question = "Is everything on card {number} copied?"
    detail = "Play the copy first. The keeper can wipe the card once you say yes."
    if await dialog.confirm(question, detail, accept: "Yes, it can be wiped", decline: "Not yet") {
      await Server.used_cards.confirm_copied(asked_about)
      toasts.show("Thank you. Card {number} can {when}.", kind: :success)
    }
  }

  <article class="card stack held">
    <div class="thing">
      <EnvelopePicture number={envelope}/>
      <div>
        <h3>"Envelope {envelope}"</h3>
        <p>"Card {card.number}, sealed {wording.days_ago(card.days)}"</p>
        if card.is_lost { <LostNotice/> }
      </div>
    </div>
    <NoteLine text={card.note}/>
    if card.asked_days_ago is some(days) and not card.is_lost {
      <p>
        <strong>"The keeper asked for this card {wording.days_ago(days)}."</strong>
        " It's still safe until you've copied it."
      </p>
    }
    if @is_editing {
      <NoteEditor envelope={envelope} text={card.note} on.close={@is_editing = false}/>
    }
    <div class="actions">
      <button aria-label="I've copied envelope {envelope}" on.click={await confirm()}>
        "I've copied the audio"
      </button>
      <button aria-label="Edit the note for envelope {envelope}" on.click={@is_editing = true}>
        if card.note.is_blank() { "Add a note" } else { "Edit the note" }
      </button>
    </div>
  </article>
}

view CopiedCard(card: UsedCard) {
  fn keep() {
    number = card.number
    await Server.used_cards.hold_after_all(number)
    router.push("/cards/{number}")
  }

  <article class="card stack">
    <div class="thing">
      <CardPicture number={card.number}/>
      <div>
        <h3>"Card {card.number}"</h3>
        <p>"You've said that it can be wiped."</p>
        if card.is_lost { <LostNotice/> }
      </div>
    </div>
    <div class="actions">
      <button aria-label="Wait, keep card {card.number}" on.click={await keep()}>
        "Wait, keep it"
      </button>
    </div>
  </article>
}

pub view LostNotice() { <p class="danger">"It's been reported lost."</p> }
