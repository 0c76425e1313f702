// What the screens about a kit share.
import router
import widgets/dialog
import /share/slots { Slot, Span }
import /share/wording
import /src/bookings
import /src/kits { Kit, Piece }
import ./choices { Choice }
import ./pictures { GearPicture }

// As in "Heron and Fluffy".
pub fn names_of(pieces: [Piece]) -> Text { wording.names(pieces.map(piece => piece.gear.name)) }

pub fn recorder_in(pieces: [Piece]) -> Piece? {
  pieces.first_where(piece => piece.gear.kind is :recorder)
}

// The numbers of the spares that are on offer with these.
pub fn spares_with(pieces: [Piece]) -> List<Int> { pieces.flat_map(piece => piece.spares) }

pub view OfferedSpares(pieces: List<Piece>) {
  live numbers = spares_with(pieces)

  if not @numbers.is_empty() { <p>"It comes with spare {wording.cards(@numbers)}."</p> }
}

// When this piece's item is booked in any of these kits.
pub fn spans_booked(piece: Piece, booked: [Kit]) -> List<Span> {
  booked.filter(kit => kit.pieces.any(it => it.gear.id == piece.gear.id)).map(kit => kit.span)
}

// The kit's pictures and its name, with `children` under that.
pub view KitHeading(kit: Kit, children: view()) {
  <div class="thing">
    <span class="pictures">
      for piece in kit.pieces { <GearPicture gear={piece.gear}/> }
    </span>
    <div><h3>{names_of(kit.pieces)}</h3>children()</div>
  </div>
}

pub view DueLine(kit: Kit, now: Slot) {
  live due = wording.due(kit.span.last, now)

  if kit.span.last < now {
    <p class="danger">"Late. It was due {@due}"</p>
  } else {
    <p>"Due back {@due}"</p>
  }
}

pub view NextInLine(kit: Kit, now: Slot) {
  for piece in kit.pieces {
    next = piece.next else continue
    // If one person has the whole kit next, that's said once.
    together = kit.pieces.filter(other => other.next == next)
    if together[0].id == piece.id {
      <p class="next">
        "{next.reporter} has {names_of(together)} next, {wording.span(next.span, now)}."
      </p>
    }
  }
}

pub view CancelButton(kit: Kit, detail: Str) {
  fn cancel() {
    ids = kit.pieces.map(piece => piece.id)
    question = "Cancel the booking of {names_of(kit.pieces)}?"
    if await dialog.confirm(
      question,
      detail,
      accept: "Cancel it",
      decline: "Keep it",
      is_destructive: true,
    ) {
      await Server.bookings.cancel(ids)
    }
  }

  <button aria-label="Cancel booking of {names_of(kit.pieces)}" on.click={await cancel()}>
    "Cancel booking"
  </button>
}

// Every piece starts out ticked, since a kit usually stays together.
pub view PieceChoices(question: Str, pieces: List<Piece>, edit left_out: Set<Text>) {
  <section>
    <h2>{question}</h2>
    for piece in pieces {
      <Choice
        type="checkbox"
        aria-label={piece.gear.name}
        checked={piece.obstacle is none and not @left_out.has(piece.id)}
        disabled={piece.obstacle is not none}
        on.change={
          if checked { _ = @left_out.swap_remove(piece.id) } else { @left_out.add(piece.id) }
        }
      >
        <GearPicture gear={piece.gear}/>
        <span>
          <strong>{piece.gear.name}</strong>
          <small>
            {piece.obstacle else "{piece.gear.kind.label} with {piece.gear.tape.name} tape"}
          </small>
        </span>
      </Choice>
    }
  </section>
}

pub view NotNow() {
  <button type="button" class="big" on.click={router.push("/")}>"Not now"</button>
}

// For an old link to a kit that has moved on.
pub view KitGone() {
  <div class="page steps">
    <h1>"There's nothing to do here any more."</h1>
    <a class="button primary big" href="/">"Back to Today"</a>
  </div>
}
