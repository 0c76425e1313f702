// Notes about who was interviewed. Only their reporter and keepers can read one.
import calls { Edit }
import server/backend { Tx, User }
import server/private_rows { Private }
import ./access
import ./rows/note { Note, NoteText }
import ./state { State }

// This is empty if there's no note, or if the user may not read it.
pub fn text_of(db: State, user: User, envelope: Int) -> NoteText {
  stored = db.notes.get(envelope) else return ""
  access.read_note(user, stored)?.text else ""
}

export mutation rewrite(
  user: User,
  edit db: State,
  edit tx: Tx,
  envelope: Int,
  change: Edit<NoteText>,
) -> NoteText {
  _ = access.own_envelope(db, tx, envelope)
  text = change.over(text_of(db, user, envelope))
  save(edit db, tx, envelope, text)
  text
}

pub fn save(edit db: State, tx: Tx, envelope: Int, text: NoteText) {
  db.notes.put(envelope, Private(tx.user_id, Note { text }))
}
