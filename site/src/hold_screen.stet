// For a card that's listed as clear, but turns out to have someone's interview on it.
import calls
import router
import widgets/dialog
import /src/card_box
import /src/cupboard
import /src/handovers { Colleague }
import /src/people
import ./card_choices { CardTiles }
import ./colleague_field { ColleagueField }
import ./layout { KeeperShell }

view HoldScreen() at "/cupboard/hold" in KeeperShell {
  live cards = await Server.card_box.clear_cards()
  live everyone = await Server.people.list()
  var picked: Int? = none
  var reporter: Colleague? = none

  live able_to_sign_in = @everyone
    .filter(it => not it.is_invited and not it.is_disabled)
    .map(it => Colleague { id: it.id, name: it.name })
    .sorted_by(it => it.name.lower_ascii())

  fn hold(to_id: Text) {
    card = copy @cards.first_where(it => it.number == @picked)
      else fail calls.invalid("Tap the number of the card that you're holding.")
    name = copy @able_to_sign_in.first_where(it => it.id == to_id)?.name
      else fail calls.invalid("Choose someone from the list.")
    detail = "It's in {card.recorder else "the box"}. Only {name} will be able to release it."
    if await dialog.confirm(
      "Hold card {card.number} for {name}?",
      detail,
      accept: "Hold it",
      decline: "Not now",
    ) {
      await Server.cupboard.hold_for(card, to_id)
      router.push("/cards/{card.number}")
    }
  }

  <title>"Hold a clear card"</title>

  // allow(unchecked-edit): The name starts out empty, and replaces nothing.
  <form class="page steps" data-never-store="" on.submit={await hold(form)}>
    <hgroup>
      <h1>"Hold a clear card"</h1>
      <p>
        "Do this if it has someone's audio on it. It goes in an envelope until they've copied it."
      </p>
    </hgroup>
    <section role="radiogroup" aria-label="Clear cards">
      <h2>"Which card is it?"</h2>
      if @cards.is_empty() { <p class="empty">"There are no clear cards."</p> }
      <CardTiles cards={@cards} chosen={@picked} on.pick={@picked = value}/>
    </section>
    <section>
      <h2>"Whose audio is on it?"</h2>
      <ColleagueField
        key={1}
        label="Whose audio is on it?"
        colleagues={@able_to_sign_in}
        named={edit @reporter}
      />
    </section>
    <button class="primary big">"Hold it for them"</button>
    <button type="button" class="big" on.click={router.push("/cupboard")}>"Cancel"</button>
  </form>
}
