// A small picture of a wall's pipes. Working out the water can take seconds, so it shows none.
import icons { Icon }
import ../pipes/drawing { Bore, Drawing }
import ../pipes/hydrant { silhouette }
import ../pipes/wall { ground, height, width }
import ./shelf { Wall }

fn outline(drawing: Drawing, bore: Bore) -> Text {
  drawing.strokes
    .filter(stroke => stroke.bore == bore)
    .map(stroke => "M" + stroke.line.corners.map(corner => "{corner.x} {corner.y}").join("L"))
    .join("")
}

// A wall's picture and name, or what stands in for them if it can't be read.
pub view Face(kept: Wall?) {
  if kept is some(readable) {
    <Miniature drawing={readable.drawing}/>
    <strong>{readable.name}</strong>
  } else {
    <div class="miniature"><Icon name={icons.triangle_alert}/></div>
    <strong>"Can't be read"</strong>
  }
}

view Miniature(drawing: Drawing) {
  <svg class="miniature" viewBox="0 0 {width} {height}" aria-hidden="true">
    <rect class="bed" y={ground} width={width} height={height - ground}/>
    <rect
      class="hydrant"
      x={silhouette.left}
      y={silhouette.top}
      width={silhouette.width}
      height={silhouette.height}
      rx={silhouette.rounding}
    />
    for bore in Bore.all {
      <path d={outline(drawing, bore)} stroke-width={2.0 * bore.radius + 4.0}/>
    }
  </svg>
}
