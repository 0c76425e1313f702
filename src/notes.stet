// Notes about who was interviewed. Only their reporter and keepers can read one.
import calls { Edit }
import server/backend { Tx, User }
import server/private_rows { Private }
import /share/typed_note { TypedNote }
import ./access
import ./rows/note { Note, NoteText }
import ./state { State }

// This is empty if there's no note, or if the user may not read it.
pub fn text_of(db: State, user: User, envelope: Int) -> NoteText {
  stored = db.notes.get(envelope) else return ""
  access.read_note(user, stored)?.text else ""
}

export mutation rewrite(
  user: User,
  edit db: State,
  edit tx: Tx,
  envelope: Int,
  change: Edit<NoteText>,
) -> NoteText {
  // This sees the old text and the new, so it may save, mail and print nothing else.
  claim db.differs_only_in_notes(old db) and identical(tx, old tx)
  claim never uses Log

  _ = access.own_envelope(db, tx, envelope)
  text = change.over(text_of(db, user, envelope))
  save(edit db, tx, envelope, TypedNote(text))
  text
}

pub fn save(edit db: State, tx: Tx, envelope: Int, typed: TypedNote) {
  claim db.differs_only_in_notes(old db) and db.notes.differs_only_at(old db.notes, envelope)
  claim db.notes.row(envelope)?.owner == tx.user_id
  claim succeeds
  claim never uses Log

  db.notes.put(envelope, Private(tx.user_id, Note { text: typed.open() }))
}
