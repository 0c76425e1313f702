// The keeper's list of what the station owns, and the screen where they edit one item.
import editing { Draft }
import router
import widgets/dialog
import widgets/toasts
import /share/gear { Kind, Tape }
import /src/catalog { Gear }
import /src/stock { StockedCard }
import ./layout { Field, KeeperShell }
import ./lost_card_buttons { ReportLost, TurnedUp }
import ./pictures { CardPicture, GearPicture }

view StockScreen() at "/cupboard/stock" in KeeperShell {
  live owned = await Server.stock.list()

  <title>"Stock"</title>
  <h1>"Stock"</h1>
  if @owned.gear.is_empty() and @owned.cards.is_empty() { <StarterStock/> }
  <div class="columns">
    <ul class="list wide">
      for gear in @owned.gear { <GearRow gear={gear}/> }
    </ul>
    <NewItemForm/>
  </div>
  <h2>"Memory cards"</h2>
  <div class="columns">
    <ul class="list wide">
      for card in @owned.cards { <CardRow card={card}/> }
    </ul>
    <NewCardForm next_number={(@owned.cards.last()?.number else 0) + 1}/>
  </div>
}

view StarterStock() {
  <div class="empty stack">
    <p>"The cupboard is empty. Add your own equipment, or begin with a sample and edit that."</p>
    <button class="primary" on.click={await Server.stock.add_starter_stock()}>
      "Load the starter stock"
    </button>
  </div>
}

view GearRow(gear: Gear) {
  <li>
    <GearPicture gear={gear}/>
    <div><strong>{gear.name}</strong><small>{gear.description}</small></div>
    if not gear.is_in_service { <span class="badge warning">"Out of service"</span> }
    <a class="button small" href="/cupboard/stock/{gear.id}" aria-label="Edit {gear.name}">
      "Edit"
    </a>
  </li>
}

view NewItemForm() {
  <form
    class="card"
    on.submit={
      await Server.stock.add_item(form)
      form.reset()
    }
  >
    <h2>"Add equipment"</h2>
    <label>
      "Kind"
      <select name="kind">
        for kind in Kind.all { <option value={kind}>{kind.label}</option> }
      </select>
    </label>
    <Field label="Name" name="name" required autocomplete="off"/>
    <Field label="Description" name="description" autocomplete="off"/>
    <label>"Tape color" <select name="tape"><TapeOptions/></select></label>
    <button>"Add equipment"</button>
  </form>
}

view CardRow(card: StockedCard) {
  fn remove() {
    number = card.number
    detail = if card.is_lost {
      "Do this if you've given up on it. Its number is then free for a replacement."
    } else {
      "Do this if it's broken. If it may turn up, report it lost instead."
    }

    if await dialog.confirm(
      "Remove card {number}?",
      detail,
      accept: "Remove it",
      is_destructive: true,
    ) {
      await Server.stock.remove_card(number)
    }
  }

  <li class="stocked-card">
    <CardPicture number={card.number}/>
    <div><strong>"Card {card.number}"</strong><small>{card.whereabouts}</small></div>
    if not card.is_lent {
      <div class="row">
        if card.is_lost {
          <TurnedUp position={card.position}/>
        } else {
          <ReportLost position={card.position} is_small={true}/>
        }
        if card.is_removable {
          <button class="small" aria-label="Remove card {card.number}" on.click={await remove()}>
            "Remove"
          </button>
        }
      </div>
    }
  </li>
}

view NewCardForm(next_number: Int) {
  // allow(unchecked-edit): The number is only a suggestion, and the server refuses one that's taken.
  <form
    class="card"
    on.submit={
      await Server.stock.add_card(form)
      form.reset()
    }
  >
    <h2>"Add a clear card"</h2>
    <Field
      label="Number on the card"
      name="number"
      inputmode="numeric"
      value="{next_number}"
      required
    />
    <button>"Add card"</button>
  </form>
}

view TapeOptions() {
  for tape in Tape.all { <option value={tape}>{tape.label}</option> }
}

view ItemEditor(id: Text) at "/cupboard/stock/{id}" in KeeperShell {
  live details = await Server.stock.details(id)
  var draft = Draft.of(@details)

  fn remove() {
    detail = "Do this if the station no longer has it."
    if await dialog.confirm(
      "Remove {@details.name}?",
      detail,
      accept: "Remove it",
      is_destructive: true,
    ) {
      await Server.stock.remove_item(id)
      router.push("/cupboard/stock")
    }
  }

  <title>"Edit {@details.name}"</title>
  <form
    class="page"
    edits={edit @draft}
    key={id}
    on.submit={
      await Server.stock.update_item(id, form)
      toasts.show("Saved.", kind: :success)
      router.push("/cupboard/stock")
    }
  >
    <h1>"Edit {@details.name}"</h1>
    <Field label="Name" value={edit @draft.name} required/>
    <Field label="Description" value={edit @draft.description}/>
    <label>"Tape color" <select value={edit @draft.tape}><TapeOptions/></select></label>
    <label>
      <input type="checkbox" role="switch" checked={edit @draft.is_in_service}/>"In service"
    </label>
    <p class="muted">
      "Turn that off if it's broken or lost. Nobody can then book it or pick it up, and anyone who has booked it is warned."
    </p>
    <footer>
      <button type="button" on.click={await remove()}>"Remove"</button>
      <button type="button" on.click={router.push("/cupboard/stock")}>"Cancel"</button>
      <button class="primary">"Save"</button>
    </footer>
  </form>
}
