import editing { Draft }
import widgets/dialog
import ../../src/projects { OpenProject }
import ./layout { Field }

// The dialog for a project's private label and notes.
pub view NotesForm(project: OpenProject, on.close) {
  var draft = Draft.of(project.notes)

  <dialog.Dialog aria-label="Your notes" on.close={on.close()}>
    <form
      edits={edit @draft}
      key={project.position.id}
      on.submit={
        await Server.projects.save_notes(project.position.id, form)
        on.close()
      }
    >
      <h2>"Your notes"</h2>
      <Field label="Label" placeholder="For Magnie" value={edit @draft.label} autofocus/>
      <div>
        <label>
          "Yarn, needles and changes of your own" <textarea value={edit @draft.text}></textarea>
        </label>
      </div>
      <footer>
        <button type="button" on.click={on.close()}>"Cancel"</button>
        <button class="primary">"Save notes"</button>
      </footer>
    </form>
  </dialog.Dialog>
}
