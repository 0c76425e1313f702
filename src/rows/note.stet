// A reporter's note of who they interviewed, which goes with one envelope.

pub type NoteText = Text where it.char_count() <= 500, "Keep the note to 500 characters."

pub data Note { text: NoteText }
