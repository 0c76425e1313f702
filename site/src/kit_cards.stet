// A reporter's kits on the Today screen, each with what they can do with it.
import /share/slots { Slot }
import /share/wording
import /src/kits { Kit, Piece }
import ./kit_parts { CancelButton, DueLine, KitHeading, NextInLine, names_of, recorder_in }

pub view KitInHand(kit: Kit, now: Slot) {
  live names = names_of(kit.pieces)

  <article class="card stack" class.late={kit.span.last < now}>
    <KitHeading kit={kit}>
      <DueLine kit={kit} now={now}/>
      if recorder_in(kit.pieces) is some(recorder) {
        if recorder.card is some(number) {
          <p>"Card {number} is in {recorder.gear.name}."</p>
        } else {
          <p>"There's no card in {recorder.gear.name}."</p>
        }
      }
    </KitHeading>
    <NextInLine kit={kit} now={now}/>
    <div class="actions">
      <a class="button primary" href="/kits/{kit.id}/return" aria-label="Return {@names}">
        "Return"
      </a>
      <a class="button" href="/kits/{kit.id}/longer" aria-label="Keep {@names} longer">
        "Keep it longer"
      </a>
      if recorder_in(kit.pieces) is some(recorder) { <CardLink kit={kit} recorder={recorder}/> }
    </div>
  </article>
}

view CardLink(kit: Kit, recorder: Piece) {
  live name = recorder.gear.name

  if recorder.card is none {
    <a class="button" href="/equipment/{recorder.gear.id}/card" aria-label="Put a card in {@name}">
      "Put a card in"
    </a>
  } else {
    <a class="button" href="/kits/{kit.id}/swap-card" aria-label="Swap the card in {@name}">
      "Swap the card"
    </a>
  }
}

pub view BookedKit(kit: Kit, now: Slot) {
  live is_near = slots.is_near(kit.span, now)

  <article class="card stack">
    <KitHeading kit={kit}><p>{wording.capitalized(wording.span(kit.span, now))}</p></KitHeading>
    for piece in kit.pieces if @is_near or not piece.gear.is_in_service {
      if piece.obstacle is some(reason) { <p class="alert warning">{reason}</p> }
    }
    <div class="actions">
      if kit.pieces.any(piece => piece.obstacle is none) {
        <a
          class="button primary"
          href="/kits/{kit.id}/pick-up"
          aria-label="Pick up {names_of(kit.pieces)}"
        >
          "Pick up"
        </a>
      }
      <CancelButton kit={kit} detail="Anyone else can then book it."/>
    </div>
  </article>
}
