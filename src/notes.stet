// Research notes, which stay within the office.
import server/backend { Staff, Tx }
import server/private_rows { Private }
import ./access
import ./account
import ./records { Note, NoteText }
import ./state { State }

pub data ShownNote { author: Text, at: Moment, text: Text }

// Gives the oldest first.
export query list(staff: Staff, db: State, id: Text) -> List<ShownNote> {
  access.notes(db, staff, id).map(note => {
    ShownNote { author: account.name_of(db, note.author_id), at: note.at, text: note.text }
  })
}

// A note is a row of its own, so adding one changes nothing that the applicant can see.
export mutation add(staff: Staff, edit db: State, edit tx: Tx, id: Text, text: NoteText) {
  case = access.case(db, staff, id)
  note = Note { author_id: tx.user_id, at: tx.now, text }
  db.notes.insert((case.id, tx.new_id()), Private(state.office, note))
}
