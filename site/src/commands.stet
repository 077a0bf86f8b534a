// The page's shortcuts, and the help that lists them.
import widgets/dialog
import widgets/shortcuts
import ./gesture { Tool }
import ./pipes/drawing { Bore }
import ./workshop

type Order = use(Tool) | draw_with(Bore) | cancel | undo | redo | help

const commands: List<shortcuts.Command<Order>> = [
  shortcuts.Command { id: :use(:draw), label: "Draw", keys: "d" },
  shortcuts.Command { id: :use(:valve), label: "Valve", keys: "v" },
  shortcuts.Command { id: :use(:resize), label: "Resize", keys: "s" },
  shortcuts.Command { id: :use(:erase), label: "Rub out", keys: "r" },
  shortcuts.Command { id: :draw_with(:thin), label: "Thin pipe", keys: "1" },
  shortcuts.Command { id: :draw_with(:medium), label: "Medium pipe", keys: "2" },
  shortcuts.Command { id: :draw_with(:fat), label: "Fat pipe", keys: "3" },
  shortcuts.Command { id: :cancel, label: "Give up a line", keys: "escape" },
  shortcuts.Command { id: :undo, label: "Undo", keys: "mod+z" },
  shortcuts.Command { id: :redo, label: "Redo", keys: "mod+shift+z" },
  shortcuts.Command { id: :help, label: "Help", keys: "?" },
]

var listener = shortcuts.Listener()
var is_help_open = false

pub fn open_help() { @is_help_open = true }

pub fn press(event: KeyEvent) {
  match @listener.press(event, commands) else return {
    :use(tool) => workshop.choose_tool(tool)
    :draw_with(bore) => workshop.choose_bore(bore)
    :cancel => workshop.drop_gesture()
    :undo => workshop.step_back()
    :redo => workshop.step_forward()
    :help => open_help()
  }
}

pub view Help() {
  if @is_help_open {
    <dialog.Dialog class="help" aria-label="How it works" on.close={@is_help_open = false}>
      <h2 tabindex="-1" autofocus>"How it works"</h2>
      <ul>
        <li>
          <b>"Draw from the hydrant."</b>
          " End a line on a pipe to join it. Go right across, and you get a bridge."
        </li>
        <li>
          <b>"Tap a pipe"</b>
          " to prick it. Tap the jet for a spout, again for a gusher, and once more to plug it. Drag it to aim."
        </li>
        <li><b>"Tap a valve"</b>" or the hydrant to shut off the water."</li>
        <li>
          <b>"The jets share the water."</b>
          " Long thin pipes and tall climbs use up pressure. A loop brings it back."
        </li>
        <li>
          <b>"Choose mL or Cups"</b>
          " by the meter, to count the water in mL a second or cups a minute. A cup is 250 mL."
        </li>
        <li>
          <b>"My walls"</b>
          " is your shelf. It keeps up to 30 walls, and saves as you draw. New wall, Pictures and Write a name each add one. Tap a wall to open it, or rename it, copy it, share its link with a friend, or throw it away."
        </li>
      </ul>
      <details>
        <summary>"With a keyboard"</summary>
        <p>
          "Tab to the wall, and move with the arrows, or faster with Shift. Space starts a line and ends it, and Enter taps. On the shelf, the arrows go from wall to wall."
        </p>
        <shortcuts.Sheet commands={commands}/>
      </details>
      <footer><button class="primary" on.click={@is_help_open = false}>"Got it"</button></footer>
    </dialog.Dialog>
  }
}
