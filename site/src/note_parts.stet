// Showing and writing a note about who was interviewed. What's typed is never stored on the device,
// which may be the station's shared one.
import editing { Draft }
import icons { Icon }
import widgets/dialog
import /src/notes
import /src/rows/note { NoteText }

pub view NoteLine(text: Str) {
  if not text.is_blank() {
    <p class="note"><Icon name={icons.lock}/><span>{text}</span></p>
  }
}

pub view NoteEditor(envelope: Int, text: NoteText, on.close) {
  var draft = Draft.of(text)

  <dialog.Dialog aria-label="Note for envelope {envelope}" on.close={on.close()}>
    <form
      data-never-store=""
      edits={edit @draft}
      key={envelope}
      on.submit={
        await Server.notes.rewrite(envelope, form)
        on.close()
      }
    >
      <h2>"Envelope {envelope}"</h2>
      <div>
        <label>
          "Who did you interview?"
          <textarea
            aria-label="Who did you interview?"
            rows="3"
            value={edit @draft}
            autofocus
          ></textarea>
          <small>"Only you and the cupboard keeper can read this."</small>
        </label>
      </div>
      <footer>
        <button type="button" on.click={on.close()}>"Cancel"</button>
        <button class="primary">"Save note"</button>
      </footer>
    </form>
  </dialog.Dialog>
}
