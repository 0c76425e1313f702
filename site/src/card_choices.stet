// Asks which clear card is in a recorder.
import /src/card_box { ClearCard }
import ./choices { Choice }
import ./pictures { CardPicture }

// `children` can add a choice, such as "None yet".
pub view CardChoices(
  recorder: Str,
  cards: List<ClearCard>,
  chosen: Int?,
  on.pick: Int,
  children: view(),
) {
  <section role="radiogroup" aria-label="Clear cards">
    <h2>"Which clear card is in {recorder}?"</h2>
    if cards.is_empty() {
      <p class="alert danger">
        "There are no clear cards. Ask the keeper whether one can be wiped."
      </p>
    } else {
      <p class="muted">"Put one in if it's empty, and tap the number that's written on it."</p>
    }
    <CardTiles cards={cards} chosen={chosen} on.pick={on.pick(value)}/>
    children()
  </section>
}

pub view CardTiles(cards: List<ClearCard>, chosen: Int?, on.pick: Int) {
  <div class="card-choices">
    for card in cards {
      <Choice
        type="radio"
        name="card"
        aria-label="Card {card.number}"
        checked={chosen == card.number}
        on.change={on.pick(card.number)}
      >
        <CardPicture number={card.number}/>
        <small>
          if card.recorder is some(name) { "In {name}" } else { "In the box" }
        </small>
      </Choice>
    }
  </div>
}
