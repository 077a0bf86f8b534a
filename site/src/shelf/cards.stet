// My walls, which has a card for each wall on the shelf.
import icons { Icon }
import widgets/dialog
import widgets/list_keys
import ../workshop
import ./card_dialogs { RenameDialog, ThrowAwayDialog }
import ./miniature { Face }
import ./sharing { ShareDialog }
import ./shelf { Id }

type Errand = rename | share | throw_away

var is_showing = false

pub fn show() { @is_showing = true }
pub fn hide() { @is_showing = false }

fn open(id: Id) {
  workshop.open(id)
  hide()
}

// The arrows go a card at a time, where Tab stops at every button.
fn move_focus(event: KeyEvent, from: Size) {
  if event.ctrl or event.meta or event.alt { return }
  move = list_keys.move_for(event.key, :row) else list_keys.move_for(event.key, :column) else return
  to = list_keys.item_after(move, from, workshop.shelf.cards.size, :stop, _ => true) else return
  event.prevent_default()
  Window.focus_match(".cards .first-stop", to)
}

pub view MyWalls() {
  if @is_showing {
    <dialog.Dialog class="shelf" aria-label="My walls" on.close={hide()}>
      <header>
        <h2>"My walls"</h2>
        <button class="icon" aria-label="Close" on.click={hide()}>
          <Icon name={icons.x}/>
        </button>
      </header>
      <ul class="cards" tabindex="-1">
        for place, id in workshop.shelf.newest_first() key id {
          <li on.keydown={move_focus(event, place)}><Card id={id}/></li>
        }
      </ul>
    </dialog.Dialog>
  }
}

// A card holds its own dialogs, so they go with it if another tab throws its wall away.
view Card(id: Id) {
  var errand: Errand? = none
  live kept = workshop.shelf.wall(id)
  is_open = id == workshop.shelf.open

  if @kept is some(readable) {
    name = readable.name
    <button
      class="plain face first-stop"
      aria-label={name}
      aria-current={is_open}
      autofocus={is_open}
      on.click={open(id)}
    >
      <Face kept={@kept}/>
      if is_open { <span class="badge primary">"Open"</span> }
    </button>
    <div class="offers">
      <button aria-label="Rename {name}" on.click={@errand = :rename}>"Rename"</button>
      <button aria-label="Copy {name}" on.click={if workshop.duplicate(id) { hide() }}>
        "Copy"
      </button>
      <button aria-label="Share {name}" on.click={@errand = :share}>"Share"</button>
      <button aria-label="Throw away {name}" on.click={@errand = :throw_away}>"Throw away"</button>
    </div>
    if @errand == :rename {
      <RenameDialog id={id} name={name} on.close={@errand = none}/>
    }
    if @errand == :share { <ShareDialog kept={readable} on.close={@errand = none}/> }
  } else {
    <div class="face"><Face kept={none}/></div>
    <div class="offers">
      <button class="first-stop" on.click={@errand = :throw_away}>"Throw away"</button>
    </div>
  }

  if @errand == :throw_away {
    <ThrowAwayDialog id={id} kept={@kept} on.close={@errand = none}/>
  }
}
