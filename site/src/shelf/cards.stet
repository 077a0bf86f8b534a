// My walls, which has a card for each wall on the shelf.
import icons { Icon }
import widgets/dialog
import widgets/list_keys
import ../workshop
import ./miniature { Miniature }
import ./shelf { Id }
import ./wall { Wall }

var is_showing = false

pub fn show() { @is_showing = true }

fn open(id: Id) {
  workshop.open(id)
  @is_showing = false
}

// The arrows go a card at a time, where Tab stops at every button.
fn move_focus(event: KeyEvent, from: Size) {
  if event.ctrl or event.meta or event.alt { return }
  move = list_keys.move_for(event.key, :row) else list_keys.move_for(event.key, :column) else return
  to = list_keys.item_after(move, from, workshop.shelf.cards.size, :stop, _ => true) else return
  event.prevent_default()
  Window.focus_match(".cards .first-stop", to)
}

pub view MyWalls() {
  if @is_showing {
    <dialog.Dialog class="shelf" aria-label="My walls" on.close={@is_showing = false}>
      <header>
        <h2>"My walls"</h2>
        <button class="icon" aria-label="Close" on.click={@is_showing = false}>
          <Icon name={icons.x}/>
        </button>
      </header>
      <ul class="cards" tabindex="-1">
        for place, id in workshop.shelf.newest_first() key id {
          <li on.keydown={move_focus(event, place)}>
            if workshop.shelf.wall(id) is some(kept) {
              <WallCard id={id} kept={kept}/>
            } else {
              <DamagedCard/>
            }
          </li>
        }
      </ul>
    </dialog.Dialog>
  }
}

view WallCard(id: Id, kept: Wall) {
  is_open = id == workshop.shelf.open

  <button
    class="plain face first-stop"
    aria-label={kept.name}
    aria-current={is_open}
    autofocus={is_open}
    on.click={open(id)}
  >
    <Miniature drawing={kept.drawing}/>
    <strong>{kept.name}</strong>
    if is_open { <span class="badge primary">"Open"</span> }
  </button>
}

view DamagedCard() {
  <div class="face">
    <div class="miniature"><Icon name={icons.triangle_alert}/></div>
    <strong>"Can't be read"</strong>
  </div>
}
