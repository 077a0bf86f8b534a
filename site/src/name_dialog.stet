// Asks for a name, and writes it on the wall in pipe.
import widgets/dialog
import ./pipes/lettering { Problem, most_letters }
import ./shelf/names { name_from }
import ./workshop

fn explain(problem: Problem) -> Text {
  match problem {
    :empty => "Type a name first."
    :too_long => "Only {most_letters} letters fit on the wall, and spaces count too."
    :unknown(letter) => "There’s no pipe for “{letter}”. Use A to Z, or draw it yourself!"
  }
}

pub view NameDialog(on.close) {
  var name = ""
  var complaint = ""

  fn submit() {
    drawing = lettering.write(@name) catch problem {
      @complaint = explain(problem)
      return
    }

    workshop.start(name_from(@name), drawing)
    on.close()
  }

  <dialog.Dialog aria-label="Write a name" on.close={on.close()}>
    <form on.submit={submit()}>
      <label>
        "What shall we write in pipe?"
        <input
          class="name"
          autofocus
          autocomplete="off"
          spellcheck="false"
          value={edit @name}
          on.input={@complaint = ""}
        />
      </label>
      <p role="alert" class="danger">{@complaint}</p>
      <footer>
        <button type="button" on.click={on.close()}>"Cancel"</button>
        <button class="primary">"Plumb it"</button>
      </footer>
    </form>
  </dialog.Dialog>
}
