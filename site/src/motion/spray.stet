// The water in the air. It follows the flow that has been worked out, and has no effect on it.
import random
import ../pipes/drawing { Aim, Hole, Spot }
import ../pipes/fountain { Fountain }
import ../pipes/point { Point, at, heading }
import ../pipes/routes { has_route }
import ../pipes/wall
import ./arc { Arc, gravity }

pub const nozzle_length = 19.0

// With more jets than this allows, each one sheds fewer drops.
const most_drops_a_second = 1800.0

// A jet as it looks now. Its speed swings toward `goal`, which is what its pressure calls for.
pub data Stream {
  spot: Spot,
  base: Point,
  aim: Aim,
  hole: Hole,
  goal: F64,
  speed: F64 = 0.0,
  surge: F64 = 0.0,
}

pub fn Stream.way(self) -> Point { heading(F64(@aim).to_radians()) }

pub fn Stream.arc(self) -> Arc {
  Arc { start: @base + @way() * nozzle_length, velocity: @way() * @speed }
}

pub fn Stream.is_running(self) -> Bool { @speed > 8.0 }

// A drop with no hole is a splash from the ground.
pub data Drop { position: Point, velocity: Point, hole: Hole? }

fn Drop.fly(edit self, seconds: F64) {
  @position = Arc { start: @position, velocity: @velocity }.point_at(seconds)
  @velocity.y += gravity * seconds
}

pub type Spray {
  pub readonly streams: List<Stream> = [],
  pub readonly drops: List<Drop> = [],
  dice: random.Rng = random.new(1),
}

pub fn Spray.new() -> Spray { Spray {} }

pub fn streams_of(fountain: Fountain) -> List<Stream> {
  // Each jet has a stream, which is at rest unless the jet has water and a route to the hydrant.
  claim result.size == fountain.jets.size and every number, stream in result {
    jet = fountain.jets[number]
    stream.spot == jet.spot
      and (stream.goal == 0.0
        or (jet.amount.ml > 0 and has_route(fountain.drawing, :pipe(jet.spot))))
  }

  fountain.jets.map(jet => Stream {
    spot: jet.spot,
    base: fountain.point_of(jet.spot),
    aim: jet.prick.aim,
    hole: jet.prick.hole,
    goal: if jet.amount.ml > 0 { arc.speed_for(jet.pressure) } else { 0.0 },
  })
}

// A jet that was there before keeps its motion, so that it can be seen to rise or fall.
pub fn Spray.follow(edit self, goals: [Stream]) {
  @streams = goals.map(stream => match @former(stream) {
    some(was) => Stream { ..stream, speed: was.speed, surge: was.surge }
    none => stream
  })
}

// A jet is known by its point, since rubbing out a stroke renumbers the rest. Jets on pipes that
// overlap can share a point, and are told apart by their spots.
fn Spray.former(self, stream: Stream) -> Stream? {
  @streams.first_where(was => was.base == stream.base and was.spot == stream.spot)
    else @streams.first_where(was => was.base == stream.base)
}

// Skips to the end of every change, for someone who has asked for less motion.
pub fn Spray.hold_still(edit self) {
  @drops.clear()
  for edit stream in @streams { stream.speed = stream.goal }
}

pub fn Spray.advance(edit self, seconds: F64) {
  for edit stream in @streams {
    stream.surge += (42.0 * (stream.goal - stream.speed) - 8.5 * stream.surge) * seconds
    stream.speed = max(stream.speed + stream.surge * seconds, 0.0)
  }

  for edit drop in @drops { drop.fly(seconds) }
  @land()
  @shed(seconds)
}

fn Spray.land(edit self) {
  landed = @drops.filter(drop => drop.position.y > wall.ground and drop.hole is not none)
  @drops.retain(drop => drop.position.y <= wall.ground)
  for drop in landed {
    if @dice.float() < 0.4 {
      velocity = at(80.0 * @wobble(), -110.0 + 55.0 * @wobble())
      @drops.push(Drop { position: at(drop.position.x, wall.ground), velocity, hole: none })
    }
  }
}

table drops_a_second(hole: Hole) -> F64 {
  :pinprick => 60.0
  :spout    => 95.0
  :gusher   => 170.0
}

table spread(hole: Hole) -> F64 {
  :pinprick => 9.0
  :spout    => 14.0
  :gusher   => 26.0
}

fn Spray.shed(edit self, seconds: F64) {
  running = @streams.filter(stream => stream.is_running())
  share =
    min(most_drops_a_second / max(running.sum(stream => drops_a_second(stream.hole)), 1.0), 1.0)
  for stream in running {
    count = (share * drops_a_second(stream.hole) * seconds + @dice.float()).floor().to_int_clamped()
    for _ in 0..count {
      var path = stream.arc()
      path.velocity = path.velocity + at(@wobble(), @wobble()) * spread(stream.hole)
      var drop = Drop { position: path.start, velocity: path.velocity, hole: stream.hole }

      // Each left at some moment during the frame, or they'd fly in clumps.
      drop.fly(seconds * @dice.float())
      @drops.push(drop)
    }
  }
}

// From -1 to 1, and usually near 0.
fn Spray.wobble(edit self) -> F64 { @dice.float() - @dice.float() }
