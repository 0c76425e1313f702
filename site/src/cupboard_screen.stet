// The keeper's first screen. It answers "Can this card be wiped?" without a phone call.
import icons { Icon }
import /share/wording
import /src/catalog { Gear }
import /src/cupboard { Overview }
import ./carried_cards { AllCarriedCards }
import ./cupboard_cards { HeldCards, TakenBack, WipingTray }
import ./layout { KeeperShell }
import ./pictures { GearPicture }

view CupboardScreen() at "/cupboard" in KeeperShell {
  live overview = await Server.cupboard.overview()
  live to_move = @overview.held.filter(card => card.is_unmoved and not card.is_lost)

  <title>"Cards"</title>
  <h1>"Cards"</h1>
  <CardCounts overview={@overview}/>
  if not @to_move.is_empty() { <TakenBack cards={@to_move}/> }
  if @overview.runs_out is some(slot) {
    <div class="outlook outlook-none_left">
      <Icon name={icons.triangle_alert}/>
      <div>
        <strong>"Clear cards may run out by {wording.slot(slot, @overview.now)}."</strong>
        " Wipe any that are safe, or ask for some that are held."
      </div>
    </div>
  }
  if not @overview.empty_recorders.is_empty() {
    <EmptyRecorders recorders={@overview.empty_recorders}/>
  }
  <div class="halves">
    <WipingTray copied={@overview.copied} marked={@overview.marked}/>
    <HeldCards cards={@overview.held}/>
  </div>
  if not @overview.carried.is_empty() { <AllCarriedCards cards={@overview.carried}/> }
}

view CardCounts(overview: Overview) {
  live to_wipe = overview.copied.size + overview.marked.size

  if not overview.has_cards {
    <p class="empty">
      "There are no cards yet. " <a href="/cupboard/stock">"Stock the cupboard"</a>
    </p>
  } else {
    <dl class="counts">
      <div><dt>"Clear"</dt><dd>"{overview.clear_count}"</dd></div>
      <div><dt>"Out on loan"</dt><dd>"{overview.lent_count}"</dd></div>
      <div class="safe-to-wipe"><dt>"To wipe"</dt><dd>"{@to_wipe}"</dd></div>
      <div class="held"><dt>"Held"</dt><dd>"{overview.held.size}"</dd></div>
    </dl>
  }
}

view EmptyRecorders(recorders: List<Gear>) {
  <div class="needs-cards">
    for gear in recorders {
      <div class="thing needs-card">
        <GearPicture gear={gear}/>
        <div><strong>"{gear.name} needs a clear card."</strong></div>
        <a
          class="button"
          href="/equipment/{gear.id}/card?from_cupboard=true"
          aria-label="Put a card in {gear.name}"
        >
          "Put one in"
        </a>
      </div>
    }
  </div>
}
