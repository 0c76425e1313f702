// Signing spare cards out of the box, and handing one in.
import calls
import router
import widgets/toasts
import /share/spare_limit { most_spares }
import /share/wording
import /src/carrying { CarriedCard }
import /src/card_box
import /src/spares
import /src/today
import ./card_choices { SpareChoices, in_the_box }
import ./choices { Choice }
import ./kit_parts { KitGone, NotNow }
import ./layout { Shell }

view SignOutScreen() at "/spares" in Shell {
  live cards = await Server.card_box.clear_cards()
  var chosen = List<Int>()

  fn sign_out() {
    taken = wording.cards(@chosen)
    await Server.spares.sign_out(@chosen)
    toasts.show("You have {taken}.", kind: :success)
    router.push("/")
  }

  <title>"Take spare cards"</title>
  <form class="page steps" data-never-store="" on.submit={await sign_out()}>
    <h1>"Take spare cards"</h1>
    <SpareChoices
      question="Which are you taking?"
      numbers={in_the_box(@cards)}
      chosen={edit @chosen}
    >
      if in_the_box(@cards).is_empty() {
        "There are no clear cards in the box."
      } else {
        "You can carry up to {most_spares}. They're yours until you use them, pass them on or hand them in."
      }
    </SpareChoices>
    <button class="primary big">"I'm taking them"</button>
    <NotNow/>
  </form>
}

view HandInScreen(number: Int) at "/spares/{number}" in Shell {
  live mine = await Server.today.mine()
  live shown = calls.keep_previous(
    @mine.carried.first_where(it => it.number == number and it.status is :spare)
  )

  <title>"Hand in card {number}"</title>

  // An answer is about one spell with the card, so the form starts over if there's another.
  if @shown.value is some(card) {
    <HandInForm key={card.sighting.serial} card={card} has_more={@mine.carried.size > 1}/>
  } else {
    <KitGone/>
  }
}

view HandInForm(card: CarriedCard, has_more: Bool) {
  // Neither answer is chosen to begin with, so that nobody clears a card by hurrying past.
  var was_recorded_on: Bool? = none

  live decision = calls.deciding_on(card.sighting)

  fn hand_in() {
    (number, has_others) = (card.number, has_more)
    answer =
      @was_recorded_on else fail calls.invalid("First say whether you recorded on card {number}.")
    await Server.spares.hand_in(@decision.seen, answer)
    if answer {
      router.push("/cards/{number}?handing_in=true")
    } else {
      toasts.show("Thank you. Put card {number} back in the box.", kind: :success)
      router.push(if has_others { "/carrying" } else { "/" })
    }
  }

  <form class="page steps" data-never-store="" on.submit={await hand_in()}>
    <h1>"Hand in card {card.number}"</h1>
    <section role="radiogroup" aria-label="Your spare">
      <h2>"Did you record on it?"</h2>
      <Choice
        type="radio"
        name="recorded"
        aria-label="Yes, I recorded on it"
        checked={@was_recorded_on == true}
        on.change={@was_recorded_on = true}
      >
        <span>
          <strong>"Yes, I recorded on it"</strong>
          <small>
            "It goes in an envelope until you've copied it. Choose this if you aren't sure."
          </small>
        </span>
      </Choice>
      <Choice
        type="radio"
        name="recorded"
        aria-label="No, it's unused"
        checked={@was_recorded_on == false}
        on.change={@was_recorded_on = false}
      >
        <span>
          <strong>"No, it's unused"</strong>
          <small>"It goes back in the box, and anyone can borrow it."</small>
        </span>
      </Choice>
    </section>
    <button class="primary big">"Hand it in"</button>
    <NotNow/>
  </form>
}
