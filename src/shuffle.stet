// Permutations of the tray's positions, and how they're put together.
import ./machine { Ball }

const row = 64  // the bytes in a vector
const max_narrow = 4 * row

// After a shuffle, each position has the ball that was at its source. A small tray's sources are
// bytes, which can be looked up a row at a time. They're padded to whole rows with positions that
// don't move.
type Sources = narrow(List<u8>) | wide(List<u16>)

pub type Shuffle { pub readonly size: Size, sources: Sources }
  claim match @sources {
    :narrow(sources) => @size <= max_narrow
      and sources.size == (@size + row - 1) / row * row
      and every at, source in sources {
        if at < @size { source < @size } else { source == at }
      }
    :wide(sources) => @size > max_narrow
      and sources.size == @size
      and every source in sources { source < @size }
  }

// Where the ball that ends at this position comes from. Those past the end don't move.
pub spec fn Shuffle.source(self, at: Int) -> Int {
  claim if 0 <= at < @size { 0 <= result < @size } else { result == at }

  if not (0 <= at < @size) { return at }
  match @sources {
    :narrow(sources) => Int(sources[at])
    :wide(sources) => Int(sources[at])
  }
}

pub fn Shuffle.identity(size: Size) -> Shuffle {
  claim result.size == size and every at in 0..size { result.source(at) == at }

  if size > max_narrow {
    return Shuffle { size, sources: :wide(List.filled_by(size, at => u16(at))) }
  }

  Shuffle { size, sources: :narrow(copy unmoved[..size.round_up(row)]) }
}

const unmoved: List<u8> = List.filled_by(max_narrow, at => u8(at))

pub fn Shuffle.of(positions: [u16]) -> Shuffle {
  proved require every position in positions { position < positions.size }
  claim result.size == positions.size
  claim every at, position in positions { result.source(at) == position }

  var shuffle = Shuffle.identity(positions.size)
  match edit shuffle.sources {
    :narrow(sources) => for at, position in positions { sources[at] = u8(position) }
    :wide(sources) => sources.copy_from(positions)
  }

  shuffle
}

// Shuffles the first `size` balls. `spare` is scratch space, which saves an allocation.
pub fn Shuffle.apply(self, edit balls: [Ball], edit spare: List<Ball>) {
  claim @size <= balls.size and every at, ball in balls { ball == (old balls)[@source(at)] }

  spare.clear()
  spare.extend(balls[..@size])
  edit shuffled = balls[..@size]
  match @sources {
    :narrow(sources) => for at, source in sources[..@size] { shuffled[at] = spare[source] }
    :wide(sources) => for at, source in sources[..@size] { shuffled[at] = spare[source] }
  }
}

// Goes on to do `next`, which may leave out some positions at the end.
pub fn Shuffle.then(edit self, next: Shuffle, edit spare: List<Ball>) {
  require next.size <= @size
  claim @size == old @size
  claim every at in 0..@size { @source(at) == (old self).source(next.source(at)) }

  match edit @sources {
    :wide(sources) => next.apply(edit sources, edit spare)
    :narrow(sources) => {
      :narrow(next_sources) = next.sources else panic("a smaller shuffle is narrow too")
      look_up(edit sources[..next_sources.size], next_sources)
    }
  }
}

// Goes on to move the ball at `position` to the end, and close the gap.
pub fn Shuffle.then_send_back(edit self, position: Int) {
  claim @size == old @size and 0 <= position < @size
  claim every at in 0..@size {
    @source(at) == (old self).source(sent_back(position, @size, at))
  }

  match edit @sources {
    :narrow(sources) => sources[position..@size].rotate_left(1)
    :wide(sources) => sources[position..@size].rotate_left(1)
  }
}

// The source of a position, when the ball at `position` goes to the end of that many.
pub spec fn sent_back(position: Int, size: Int, at: Int) -> Int {
  if at < position { at } else if at == size - 1 { position } else { at + 1 }
}

// Replaces each item with the one that was at its source. A vector instruction can only look within
// one row, so this looks in all four, and then chooses.
simd fn look_up(edit items: [u8], sources: [u8]) {
  require items.size == sources.size, items.size <= max_narrow, items.size % row == 0
  proved require every source in sources { source < items.size }
  claim every at, source in sources { items[at] == (old items)[source] }

  var before = [[u8(0); row]; 4]
  for part in 0..4 {
    invariant every at in 0..min(part * row, items.size) { before[at / row][at % row] == items[at] }

    if part * row < items.size {
      for k in 0..row { before[part][k] = items[part * row + k] }
    }
  }

  for first in 0..items.size by row {
    var wanted = [u8(0); row], found = [u8(0); row]
    for k in 0..row { wanted[k] = sources[first + k] }
    for k in 0..row {
      column = Int(wanted[k] & 63)

      // The item is in this column of the row that the top two bits choose.
      prove before[wanted[k] / row][column] == (old items)[wanted[k]]
      (a, b, c, d) = (before[0][column], before[1][column], before[2][column], before[3][column])
      (low, high) = if (wanted[k] & 64) == 0 { (a, c) } else { (b, d) }
      found[k] = if wanted[k] < 128 { low } else { high }
    }

    for k in 0..row { items[first + k] = found[k] }
  }
}
