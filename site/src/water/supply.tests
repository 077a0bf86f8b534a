import ./network { Joint, Link }

fn wet_joints(count: Size, links: [(Size, Size, Bool)]) -> List<Bool> {
  network = Network {
    joints: List.filled(count, Joint {}),
    links: links.map(((from, to, is_open)) => Link { from, to, resistance: 1.0, is_open }),
  }

  find(network).is_wet
}

test "water follows links either way, in whatever order they're listed" {
  expect wet_joints(4, [(3, 2, true), (1, 2, true), (1, 0, true)]) == [true, true, true, true]
}

test "a shut link stops the water, unless there's a way round" {
  expect wet_joints(3, [(0, 1, false), (1, 2, true)]) == [true, false, false]
  expect wet_joints(3, [(0, 1, false), (1, 2, true), (2, 0, true)]) == [true, true, true]
}
