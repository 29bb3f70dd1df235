// The research notes on one application.
import icons { Icon }
import locale
import ../../src/notes { ShownNote }

pub view Notes(id: Text, written: [ShownNote]) {
  <div class="stack">
    <hgroup>
      <h2>"Research notes"</h2>
      <p><Icon name={icons.lock}/> " Only the office can read these."</p>
    </hgroup>
    for i, note in written key i {
      <div class="note">
        <p class="prose">{note.text}</p>
        <small class="muted">"{note.author} · {locale.date_time(note.at)}"</small>
      </div>
    }
    <form
      key={id}
      on.submit={
        await Server.notes.add(id, form)
        form.reset()
      }
    >
      <div>
        <textarea
          name="text"
          rows="2"
          aria-label="New note"
          placeholder="What you checked, and what you found"
          required
          data-never-store=""
        ></textarea>
      </div>
      <div><button>"Add note"</button></div>
    </form>
  </div>
}
