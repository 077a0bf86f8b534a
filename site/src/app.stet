import icons { Icon }
import widgets/toasts
import widgets/tooltips
import ./caption { Caption }
import ./meters { Meters }
import ./pipes/drawing { Drawing }
import ./stage { Stage }
import ./toolbox { Toolbox }
import ./workshop

view Page() {
  <main class="dark">
    <header>
      <h1>"Leaky Pipe " <span>"Lettering"</span></h1>
      <div class="actions">
        <button on.click={workshop.show(Drawing {})}>
          <Icon name={icons.sparkles}/><span>"New wall"</span>
        </button>
        <button
          class="icon"
          aria-label="Undo"
          data-tip="Undo"
          disabled={not workshop.can_undo}
          on.click={workshop.step_back()}
        >
          <Icon name={icons.undo_2}/>
        </button>
        <button
          class="icon"
          aria-label="Redo"
          data-tip="Redo"
          disabled={not workshop.can_redo}
          on.click={workshop.step_forward()}
        >
          <Icon name={icons.redo_2}/>
        </button>
      </div>
    </header>
    <Toolbox/>
    <Stage/>
    <Caption/>
    <aside><Meters/></aside>
    <toasts.ToastList/>
    <tooltips.Tooltips/>
  </main>
}
