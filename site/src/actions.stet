// The buttons along the top.
import browser
import icons { Icon }
import widgets/menus
import widgets/toasts
import ./commands
import ./name_dialog { NameDialog }
import ./pipes/drawing { Drawing }
import ./pipes/samples { Sample }
import ./shelf/cards
import ./sound
import ./workshop

action take_photo() {
  skip if running

  // The ring that marks the last touch shouldn't be in the photo, so it waits for a clean frame.
  workshop.withdraw_hand()
  for _ in 0..2 { _ = await Window.next_frame() }
  canvas = document.element("canvas")
  if await canvas.blob("image/png") is some(picture) {
    Files.download(File([picture], "fountain.png", type: "image/png"))
  } else {
    toasts.show("This browser wouldn’t take the photo.", kind: :error)
  }
}

pub view Actions() {
  var is_naming = false

  <div class="actions">
    <button aria-label="My walls" on.click={cards.show()}>
      <Icon name={icons.layout_grid}/>
      <span>"My walls"</span>
    </button>
    <button aria-label="New wall" on.click={workshop.start(none, Drawing {})}>
      <Icon name={icons.sparkles}/>
      <span>"New wall"</span>
    </button>
    <button aria-label="Write a name" on.click={@is_naming = true}>
      <Icon name={icons.case_upper}/>
      <span>"Write a name"</span>
    </button>
    <menus.Menu aria-label="Pictures">
      view label() {
        <Icon name={icons.snail}/>
        <span>"Pictures"</span>
      }
      for sample in Sample.all {
        <menus.MenuItem on.click={workshop.start(sample.label, sample.drawing())}>
          {sample.label}
        </menus.MenuItem>
      }
    </menus.Menu>
    <IconButton
      label="Undo"
      icon={icons.undo_2}
      disabled={not workshop.can_undo}
      on.click={workshop.step_back()}
    />
    <IconButton
      label="Redo"
      icon={icons.redo_2}
      disabled={not workshop.can_redo}
      on.click={workshop.step_forward()}
    />
    <IconButton label="Save a photo" icon={icons.camera} on.click={take_photo()}/>
    <IconButton
      label="Sound"
      icon={if sound.is_on { icons.volume_2 } else { icons.volume_x }}
      aria-pressed={sound.is_on}
      on.click={sound.toggle()}
    />
    <IconButton label="Help" icon={icons.circle_question_mark} on.click={commands.open_help()}/>
  </div>
  if @is_naming { <NameDialog on.close={@is_naming = false}/> }
}

view IconButton(label: Str, icon: icons.Drawing, ...button) {
  <button class="icon" aria-label={label} data-tip={label} ...><Icon name={icon}/></button>
}
