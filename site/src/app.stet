import widgets/toasts
import widgets/tooltips
import ./actions { Actions }
import ./caption { Caption }
import ./meters { Meters }
import ./stage { Stage }
import ./toolbox { Toolbox }

view Page() {
  <main class="dark">
    <header>
      <h1>"Leaky Pipe " <span>"Lettering"</span></h1>
      <Actions/>
    </header>
    <Toolbox/>
    <Stage/>
    <Caption/>
    <aside><Meters/></aside>
    <toasts.ToastList/>
    <tooltips.Tooltips/>
  </main>
}
