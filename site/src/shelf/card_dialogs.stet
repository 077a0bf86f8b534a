// The dialogs that a card's buttons open.
import widgets/dialog
import ../workshop
import ./miniature { Face }
import ./names { NameProblem, checked_name, longest_name, most_name_bytes }
import ./shelf { Id, Wall }

fn explain(problem: NameProblem) -> Text {
  match problem {
    :blank => "Type a name first."
    :too_many_characters => "That’s too long. A name can have up to {longest_name} characters."
    :too_many_bytes => "That’s too long. A name can take up to {most_name_bytes.with_commas()} bytes, and each accent or emoji takes several."
  }
}

pub view RenameDialog(id: Id, name: Str, on.close) {
  var typed = name
  var complaint = ""

  fn submit() {
    chosen = checked_name(@typed) catch problem {
      @complaint = explain(problem)
      return
    }

    workshop.rename(id, chosen)
    on.close()
  }

  <dialog.Dialog aria-label="Rename this wall" on.close={on.close()}>
    <form on.submit={submit()}>
      <label>
        "What shall we call this wall?"
        <input autofocus autocomplete="off" value={edit @typed} on.input={@complaint = ""}/>
      </label>
      <p role="alert" class="danger">{@complaint}</p>
      <footer>
        <button type="button" on.click={on.close()}>"Cancel"</button>
        <button class="primary">"Rename it"</button>
      </footer>
    </form>
  </dialog.Dialog>
}

// `kept` is none for a save that can't be read.
pub view ThrowAwayDialog(id: Id, kept: Wall?, on.close) {
  <dialog.AlertDialog class="throwing" aria-label="Throw this wall away?" on.close={on.close()}>
    <h2>"Throw this wall away?"</h2>
    <div class="face"><Face kept={kept}/></div>
    <p>"Undo won’t bring it back."</p>
    <footer>
      <button autofocus on.click={on.close()}>"Cancel"</button>
      <button class="danger" on.click={workshop.throw_away(id)}>"Throw it away"</button>
    </footer>
  </dialog.AlertDialog>
}
