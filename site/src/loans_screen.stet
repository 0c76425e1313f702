// The keeper's list of what's out and what's booked.
import router
import widgets/dialog
import /share/slots { Slot }
import /share/wording
import /src/cupboard
import /src/kits { Kit, Piece }
import ./card_question
import ./kit_parts { CancelButton, DueLine, KitHeading }
import ./layout { KeeperShell }

view LoansScreen() at "/cupboard/loans" in KeeperShell {
  live overview = await Server.cupboard.overview()
  live now = @overview.now

  <title>"Loans"</title>
  <h1>"Loans"</h1>
  <div class="halves">
    <section aria-label="Out now">
      <h2>"Out now"</h2>
      for kit in @overview.out { <KitOut kit={kit} now={@now}/> }
      if @overview.out.is_empty() { <p class="empty">"Everything is in the cupboard."</p> }
    </section>
    <section aria-label="Booked">
      <h2>"Booked"</h2>
      for kit in @overview.booked {
        <article class="card stack">
          <KitHeading kit={kit}><p>"{kit.reporter}, {wording.span(kit.span, @now)}"</p></KitHeading>
          <div class="actions">
            <CancelButton kit={kit} detail="{kit.reporter} will be told by mail."/>
          </div>
        </article>
      }
      if @overview.booked.is_empty() { <p class="empty">"Nothing is booked."</p> }
    </section>
  </div>
}

view KitOut(kit: Kit, now: Slot) {
  fn check_in(piece: Piece) {
    (id, reporter_id, card) = (piece.id, kit.reporter_id, piece.card)
    detail = if card is some(number) {
      "You can't answer for {kit.reporter}, so card {number} will go in an envelope."
    } else if piece.gear.kind is :recorder {
      "Check that {piece.gear.name} is empty. If there's a card in it, don't check it in until {kit.reporter} has said which one, so that it's kept safe."
    } else {
      "This ends {kit.reporter}'s loan."
    }

    next = card_question.next_screen([piece])
    if await dialog.confirm(
      "Is {piece.gear.name} back in the cupboard?",
      detail,
      accept: "Check it in",
    ) {
      await Server.cupboard.check_in(id, reporter_id, card)
      if card is not none { router.push(next) }
    }
  }

  <article class="card stack" class.late={kit.span.last < now}>
    <KitHeading kit={kit}>
      <p>"With {kit.reporter}"</p>
      <DueLine kit={kit} now={now}/>
    </KitHeading>
    <div class="actions">
      for piece in kit.pieces {
        <button on.click={await check_in(piece)}>"Check in {piece.gear.name}"</button>
      }
    </div>
  </article>
}
