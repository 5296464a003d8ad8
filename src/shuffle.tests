import random

fn shuffled_positions(size: Int, edit rng: random.Rng) -> List<u16> {
  var positions = List.filled_by(size, at => u16(at))
  rng.shuffle(edit positions)
  positions
}

// The sizes lie on both sides of each row's end, and of the largest narrow shuffle.
test "shuffles that are put together move balls as they do one by one" (seed: u8, shrink: u8) {
  size = each(1, 63, 64, 65, 128, 129, 192, 193, 256, 257, 300)
  var rng = random.new(seed), spare = List<Ball>()
  first = shuffled_positions(size, edit rng)
  second = shuffled_positions(size - Int(shrink) % size, edit rng)
  position = rng.below(size)

  var expected = first.map(source => 1000 + source)
  expected = second.map(source => expected[source]) + expected[second.size..]
  sent = expected.remove(position)
  expected.push(sent)

  var whole = Shuffle.identity(size), balls = List.filled_by(size, at => Ball(1000 + at))
  whole.then(Shuffle.of(first), edit spare)
  whole.then(Shuffle.of(second), edit spare)
  whole.then_send_back(position)
  whole.apply(edit balls, edit spare)
  expect balls == expected
}
