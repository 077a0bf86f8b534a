// The buttons that choose a tool and a thickness of pipe.
import icons { Icon }
import ./gesture { Tool }
import ./pipes/drawing { Bore }
import ./workshop

fn icon_of(tool: Tool) -> icons.Drawing {
  match tool {
    :draw => icons.pencil
    :valve => icons.life_buoy
    :resize => icons.wrench
    :erase => icons.eraser
  }
}

pub view Toolbox() {
  <div class="toolbox">
    <div role="group" aria-label="Tool">
      for tool in Tool.all {
        <button aria-pressed={workshop.tool == tool} on.click={workshop.choose_tool(tool)}>
          <Icon name={icon_of(tool)}/>
          <span>{tool.label}</span>
        </button>
      }
    </div>
    <div role="group" aria-label="Pipe to draw with">
      for bore in Bore.all {
        <button aria-pressed={workshop.bore == bore} on.click={workshop.choose_bore(bore)}>
          <i class="sample" style.height="{1.6 * bore.radius}px"></i>
          <span>{bore.label}</span>
        </button>
      }
    </div>
  </div>
}
