// Putting a clear card in a recorder that's empty, whether it's in the cupboard or out.
import calls
import router
import widgets/toasts
import /src/card_box
import /src/catalog
import /src/spares
import ./card_choices { CardChoices }
import ./layout { Shell }

// The link says whether the recorder is on loan, so a loan that ends meanwhile can't turn a card
// with an interview on it into a clear one.
view PutInScreen(
  id: Text,
  on_loan: Bool = false,
  from_cupboard: Bool = false,
) at "/equipment/{id}/card" in Shell {
  live back: Href = if from_cupboard { "/cupboard" } else { "/" }

  <title>"Put a card in"</title>
  <div class="page steps">
    <h1>"Put a clear card in"</h1>
    <PutInForm recorder_id={id} is_on_loan={on_loan} back={@back}/>
    <a class="button big" href={@back}>"Not now"</a>
  </div>
}

pub view PutInForm(recorder_id: Text, is_on_loan: Bool, back: Href) {
  live shelves = Server.catalog.list()
  live clear_cards = Server.card_box.clear_cards()
  live own_spares = Server.spares.usable()
  live recorder = @shelves?.listings.first_where(it => it.gear.id == recorder_id)
  var card: Int? = none

  fn put_in(name: Text) {
    number = @card else fail calls.invalid("Tap the number of the card that you've put in.")
    if is_on_loan {
      await Server.card_box.put_in_loan(recorder_id, number)
    } else {
      await Server.card_box.put_in(recorder_id, number)
    }

    toasts.show("{name} is ready, with card {number}.", kind: :success)
    router.push(back)
  }

  if @recorder is some(listing) and @clear_cards is some(cards) and @own_spares is some(numbers) {
    usable: List<Int> = if is_on_loan { numbers } else { [] }
    <form class="steps" data-never-store="" on.submit={await put_in(listing.gear.name)}>
      <CardChoices
        recorder={listing.gear.name}
        spares={usable}
        cards={cards}
        chosen={@card}
        on.pick={@card = value}
      />
      if not cards.is_empty() or not usable.is_empty() {
        <button class="primary big">"It's in"</button>
      }
    </form>
  }
}
