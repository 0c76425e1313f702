// What the screens about a kit share.
import widgets/dialog
import /share/wording
import /src/bookings
import /src/kits { Kit, Piece }
import ./pictures { GearPicture }

// As in "Heron and Fluffy".
pub fn names_of(pieces: [Piece]) -> Text { wording.names(pieces.map(piece => piece.gear.name)) }

// The kit's pictures and its name, with `children` under that.
pub view KitHeading(kit: Kit, children: view()) {
  <div class="thing">
    <span class="pictures">
      for piece in kit.pieces { <GearPicture gear={piece.gear}/> }
    </span>
    <div><h3>{names_of(kit.pieces)}</h3>children()</div>
  </div>
}

pub view CancelButton(kit: Kit, detail: Str) {
  fn cancel() {
    ids = kit.pieces.map(piece => piece.id)
    question = "Cancel the booking of {names_of(kit.pieces)}?"
    if await dialog.confirm(
      question,
      detail,
      accept: "Cancel it",
      decline: "Keep it",
      is_destructive: true,
    ) {
      await Server.bookings.cancel(ids)
    }
  }

  <button aria-label="Cancel booking of {names_of(kit.pieces)}" on.click={await cancel()}>
    "Cancel booking"
  </button>
}
