// A note on its way from the page to the store. Its text is private to this file, so the mutations
// that carry one can't quote it, print it or search it. package.stet says who may open it.

// This is the limit on a saved note, in src/rows/note.stet.
type Wording = Text where it.char_count() <= 500, "Keep the note to 500 characters."

pub type TypedNote { text: Wording }

pub fn TypedNote.new(text: Wording) -> TypedNote { TypedNote { text } }

pub fn TypedNote.open(self) -> Wording { @text }

// It's sent as a plain string. Each route that takes one counts as using `stand_in`, so no claim
// can rule that out. Don't call it, or encode a TypedNote in any format.
pub TypedNote is StandIn {
  fn stand_in(self) -> Wording { @text }
  fn from_stand_in(take text: Wording) -> TypedNote? { TypedNote { text } }
}
