// A row of flowers, which bloom for as long as a jet lands by them.
import ../pipes/drawing { Hole }
import ./spray { Stream }

pub const flower_count = 10

const seconds_to_bloom = 2.2
const seconds_to_wilt = 5.0

pub fn flower_x(number: Size) -> F64 { 215.0 + 103.0 * F64(number) }

// How far from where it lands a jet wets the ground. No jet can be between two flowers and miss
// both.
table splash(hole: Hole) -> F64 {
  :pinprick => 52.0
  :spout    => 70.0
  :gusher   => 105.0
}

// It goes by where each jet will land once it has settled.
pub fn watered(streams: [Stream]) -> List<Bool> {
  landings = streams.filter(stream => stream.goal > 0.0).map(stream => {
    path = Stream { ..stream, speed: stream.goal }.arc()
    (path.point_at(path.seconds_to_ground()).x, splash(stream.hole))
  })

  List.filled_by(
    flower_count,
    number => landings.any(((x, width)) => (x - flower_x(number)).abs() <= width),
  )
}

// `growth` runs from 0 for a shoot to 1 for a flower in full bloom.
pub data Garden { growth: List<F64> = List.filled(flower_count, 0.0) }

pub fn Garden.advance(edit self, is_watered: [Bool], seconds: F64) {
  for number, is_wet in is_watered {
    change = if is_wet { seconds / seconds_to_bloom } else { -seconds / seconds_to_wilt }
    @growth[number] = (@growth[number] + change).clamp(0.0, 1.0)
  }
}

pub fn Garden.hold_still(edit self, is_watered: [Bool]) { @advance(is_watered, seconds_to_wilt) }
