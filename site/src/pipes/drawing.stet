// What someone has drawn. Everything else, from the joins to the jets, is worked out from this.
import json { Json }
import ./point { Point }
import ./polyline { Polyline }
import ./wall

pub table Bore | label: Str | radius: F64 {
  thin         | "Thin"     | 4.5
  medium       | "Medium"   | 8.0
  fat          | "Fat"      | 12.0
}

// `opening` is the hole's size, as the water's network counts it.
pub table Hole | label: Str | opening: F64 {
  pinprick     | "Pinprick" | 1.0
  spout        | "Spout"    | 2.8
  gusher       | "Gusher"   | 10.0
}

// Degrees clockwise from the right, so that -90 is straight up.
pub type Aim = Int where -180 <= it <= 180

pub data Prick { along: Int, aim: Aim, hole: Hole = :pinprick }
pub data Valve { along: Int, is_open: Bool = true }

pub data Stroke {
  line: Polyline,
  bore: Bore = :medium,
  pricks: List<Prick> = [],
  valves: List<Valve> = [],
}
  where pricks.all(prick => line.has(prick.along))
    and valves.all(valve => 0 <= valve.along < line.length())

pub data Drawing { strokes: List<Stroke> = [], is_hydrant_on: Bool = true }
pub Drawing is Json

// A position on the stroke with this number.
pub data Spot { stroke: Size, along: Int }

// The positions on a stroke from one to another, which may reach past its ends.
pub data Stretch { stroke: Size, from: Int, to: Int }

pub fn Stretch.has(self, spot: Spot) -> Bool {
  spot.stroke == @stroke and @from <= spot.along <= @to
}

// Somewhere that water can be. The main is under the hydrant, and the outlet is its mouth.
pub type Place = main | outlet | pipe(Spot)

pub fn Drawing.point_of(self, place: Place) -> Point {
  match place {
    :main | :outlet => wall.outlet
    :pipe(spot) => @strokes[spot.stroke].line.point_at(spot.along)
  }
}
