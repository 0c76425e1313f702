// The question that a reporter is asked whenever their card comes out of a recorder.
import calls
import /share/typed_note { TypedNote }
import /src/kits { Piece }
import /src/rows/note { NoteText }
import /src/used_cards { CardAnswer }
import ./choices { Choice }
import ./kit_parts { recorder_in }

// Neither answer is chosen to begin with, so that nobody gives up a card by hurrying past.
pub data Reply { is_only_copy: Bool? = none, note: Text = "" }

// Draws nothing unless one of the pieces is a recorder.
pub view CardQuestion(pieces: List<Piece>, edit reply: Reply) {
  recorder = recorder_in(pieces) else return

  if recorder.card is some(number) {
    <OnlyCopyQuestion number={number} reply={edit @reply}/>
  } else if recorder.offered_to is none {
    // A card that went in without being recorded is still listed as clear, and could be lent.
    <div class="alert warning">
      <p>
        "Check that {recorder.gear.name} is empty. If you've put a card in, "
        <a href="/equipment/{recorder.gear.id}/card?on_loan=true">"say which one"</a>
        " first, so that it's kept safe."
      </p>
    </div>
  }
}

view OnlyCopyQuestion(number: Int, edit reply: Reply) {
  <section role="radiogroup" aria-label="Your card">
    <h2>"Does card {number} hold your only copy of anything?"</h2>
    <Choice
      type="radio"
      name="only-copy"
      aria-label="Yes, keep it safe"
      checked={@reply.is_only_copy == true}
      on.change={@reply.is_only_copy = true}
    >
      <span>
        <strong>"Yes, keep it safe"</strong>
        <small>
          "It goes in an envelope until you've copied it. Choose this if you aren't sure."
        </small>
      </span>
    </Choice>
    <Choice
      type="radio"
      name="only-copy"
      aria-label="No, it can be wiped"
      checked={@reply.is_only_copy == false}
      on.change={@reply.is_only_copy = false}
    >
      <span>
        <strong>"No, it can be wiped"</strong>
        <small>"You've copied it all, or there's nothing on it that you want."</small>
      </span>
    </Choice>
    if @reply.is_only_copy == true {
      <label>
        "Who did you interview?"
        <textarea aria-label="Who did you interview?" rows="2" value={edit @reply.note}></textarea>
        <small>"This is optional. Only you and the cupboard keeper can read it."</small>
      </label>
    }
  </section>
}

// Returns none if there's no card to ask about, and fails if there is one and they haven't said.
pub fn answer_for(pieces: [Piece], reply: Reply) -> CardAnswer? {
  claim if succeeds and result is some(said) { reply.is_only_copy == said.is_only_copy }

  number = try recorder_in(pieces)?.card
  is_only_copy = reply.is_only_copy
    else fail calls.invalid("First say whether card {number} holds your only copy of anything.")
  note = NoteText.of(if is_only_copy { reply.note.trim() } else { "" })
    else fail calls.invalid("Keep the note to 500 characters.")
  CardAnswer { number, is_only_copy, note: TypedNote(note) }
}

// Where to go afterward, which is the screen that says what to do with the card, if one came out.
pub fn next_screen(pieces: [Piece], on_loan: Bool = false) -> Href {
  recorder = recorder_in(pieces) else return "/"
  number = recorder.card else return "/"
  "/cards/{number}?recorder={recorder.gear.id}&on_loan={on_loan}"
}
