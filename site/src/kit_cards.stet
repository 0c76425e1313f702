// A reporter's kits on the Today screen, each with what they can do with it.
import /share/slots { Slot }
import /share/wording
import /src/handovers
import /src/kits { Kit, Piece }
import ./card_outlook { CardOutlook }
import ./kit_parts {
  CancelButton, DueLine, KitHeading, NextInLine, OfferedSpares, names_of, recorder_in,
}

pub view OfferedKit(kit: Kit, now: Slot) {
  live names = names_of(kit.pieces)

  <section aria-label="Offered to you">
    <h2>"{kit.reporter} is passing you this"</h2>
    <article class="card stack offer">
      <KitHeading kit={kit}>
        <DueLine kit={kit} now={now}/><OfferedSpares pieces={kit.pieces}/>
      </KitHeading>
      <div class="actions">
        <a class="button primary" href="/kits/{kit.id}/take-over" aria-label="Take over {@names}">
          "Take it over"
        </a>
        <button aria-label="Decline {@names}" on.click={await call_off(kit.pieces)}>
          "No thanks"
        </button>
      </div>
    </article>
  </section>
}

fn call_off(pieces: List<Piece>) {
  await Server.handovers.call_off(pieces.map(piece => piece.id))
}

pub view KitInHand(kit: Kit, now: Slot) {
  live offered = kit.pieces.filter(piece => piece.offered_to is not none)

  <article class="card stack" class.late={kit.span.last < now}>
    <KitHeading kit={kit}>
      <DueLine kit={kit} now={now}/>
      if recorder_in(kit.pieces) is some(recorder) { <CardLine recorder={recorder}/> }
    </KitHeading>
    for piece in kit.pieces {
      if piece.offered_to is some(name) {
        together = @offered.filter(other => other.offered_to == name)
        if together[0].id == piece.id { <Waiting name={name} pieces={together}/> }
      }
    }
    if @offered.size < kit.pieces.size {
      <NextInLine kit={kit} now={now}/>
      <LoanActions kit={kit}/>
    }
  </article>
}

view CardLine(recorder: Piece) {
  if recorder.card is some(number) {
    <p>"Card {number} is in {recorder.gear.name}."</p>
  } else {
    <p>"There's no card in {recorder.gear.name}."</p>
  }
}

view Waiting(name: Str, pieces: List<Piece>) {
  <p class="alert primary" role="status">
    "Hand {names_of(pieces)} to {name}. It's yours until they take it over on their phone."
  </p>
  <OfferedSpares pieces={pieces}/>
  <div class="actions">
    <button aria-label="Don't pass on {names_of(pieces)}" on.click={await call_off(pieces)}>
      "Don't pass it on"
    </button>
  </div>
}

view LoanActions(kit: Kit) {
  live names = names_of(kit.pieces)

  <div class="actions">
    <a class="button primary" href="/kits/{kit.id}/return" aria-label="Return {@names}">"Return"</a>
    <a class="button" href="/kits/{kit.id}/pass-on" aria-label="Pass on {@names}">"Pass it on"</a>
    <a class="button" href="/kits/{kit.id}/longer" aria-label="Keep {@names} longer">
      "Keep it longer"
    </a>
    if recorder_in(kit.pieces) is some(recorder) and recorder.offered_to is none {
      <CardLink kit={kit} recorder={recorder}/>
    }
  </div>
}

view CardLink(kit: Kit, recorder: Piece) {
  live name = recorder.gear.name

  if recorder.card is none {
    <a
      class="button"
      href="/equipment/{recorder.gear.id}/card?on_loan=true"
      aria-label="Put a card in {@name}"
    >
      "Put a card in"
    </a>
  } else {
    <a class="button" href="/kits/{kit.id}/swap-card" aria-label="Swap the card in {@name}">
      "Swap the card"
    </a>
  }
}

pub view BookedKit(kit: Kit, now: Slot) {
  live is_near = slots.is_near(kit.span, now)

  <article class="card stack">
    <KitHeading kit={kit}><p>{wording.capitalized(wording.span(kit.span, now))}</p></KitHeading>
    if recorder_in(kit.pieces)?.outlook is some(outlook) { <CardOutlook outlook={outlook}/> }
    for piece in kit.pieces if @is_near or not piece.gear.is_in_service {
      if piece.obstacle is some(reason) { <p class="alert warning">{reason}</p> }
    }
    <div class="actions">
      if kit.pieces.any(piece => piece.obstacle is none) {
        <a
          class="button primary"
          href="/kits/{kit.id}/pick-up"
          aria-label="Pick up {names_of(kit.pieces)}"
        >
          "Pick up"
        </a>
      }
      <CancelButton kit={kit} detail="Anyone else can then book it."/>
    </div>
  </article>
}
