import widgets/toasts
import widgets/tooltips
import ./actions { Actions }
import ./caption { Caption }
import ./checklist { Checklist }
import ./commands { Help }
import ./meters { Meters }
import ./shelf/cards { MyWalls }
import ./stage { Stage }
import ./toolbox { Toolbox }

view Page() {
  <main class="dark" on.keydown={commands.press(event)}>
    <header>
      <h1>"Leaky Pipe " <span>"Lettering"</span></h1>
      <Actions/>
    </header>
    <Toolbox/>
    <Stage/>
    <Caption/>
    <aside>
      <p class="turn-hint">"Turn your phone on its side for a bigger wall."</p><Meters/><Checklist/>
    </aside>
    <MyWalls/>
    <Help/>
    <toasts.ToastList/>
    <tooltips.Tooltips/>
  </main>
}
