// Asks which clear card is in a recorder, and which spares someone is taking or passing on.
import /src/card_box { ClearCard }
import ./choices { Choice }
import ./pictures { CardPicture }

// `spares` are listed first. `children` can add a choice, such as "None yet".
pub view CardChoices(
  recorder: Str,
  spares: List<Int>,
  cards: List<ClearCard>,
  chosen: Int?,
  on.pick: Int,
  children: view(),
) {
  <section role="radiogroup" aria-label="Clear cards">
    <h2>"Which clear card is in {recorder}?"</h2>
    if cards.is_empty() and spares.is_empty() {
      <p class="alert danger">
        "There are no clear cards. Ask the keeper whether one can be wiped."
      </p>
    } else {
      <p class="muted">"Put one in if it's empty, and tap the number that's written on it."</p>
    }
    <CardTiles spares={spares} cards={cards} chosen={chosen} on.pick={on.pick(value)}/>
    children()
  </section>
}

pub view CardTiles(spares: List<Int> = [], cards: List<ClearCard>, chosen: Int?, on.pick: Int) {
  <div class="card-choices">
    for number in spares {
      <CardTile number={number} label="Spare" chosen={chosen} on.pick={on.pick(number)}/>
    }
    for card in cards {
      label: Text = if card.recorder is some(name) { "In {name}" } else { "In the box" }
      <CardTile number={card.number} label={label} chosen={chosen} on.pick={on.pick(card.number)}/>
    }
  </div>
}

view CardTile(number: Int, label: Str, chosen: Int?, on.pick) {
  <Choice
    type="radio"
    name="card"
    aria-label="Card {number}"
    checked={chosen == number}
    on.change={on.pick()}
  >
    <CardPicture number={number}/>
    <small>{label}</small>
  </Choice>
}

pub fn in_the_box(cards: [ClearCard]) -> List<Int> {
  cards.filter(it => it.recorder is none).map(it => it.number)
}

// A card that's ticked stays here even if it leaves `numbers`. It may be in their hand by then, so
// the server has to refuse it, and they can then untick it. `children` is a hint.
pub view SpareChoices(question: Str, numbers: List<Int>, edit chosen: List<Int>, children: view()) {
  live shown = Set.of(numbers + @chosen).into_list().sorted()

  fn tick(number: Int, is_ticked: Bool) {
    @chosen.retain(it => it != number)
    if is_ticked { @chosen = (@chosen + [number]).sorted() }
  }

  <section aria-label="Spares">
    <h2>{question}</h2>
    <p class="muted">children()</p>
    <div class="card-choices">
      for number in @shown {
        <Choice
          type="checkbox"
          aria-label="Spare {number}"
          checked={@chosen.has(number)}
          on.change={tick(number, checked)}
        >
          <CardPicture number={number}/>
        </Choice>
      }
    </div>
  </section>
}
