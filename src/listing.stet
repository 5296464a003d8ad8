// Lists the events of whole days quickly. Rounds of one kind have the same lines, apart from their
// balls and the leading digits of their times. So each kind is worded once, as a template whose
// pieces can be copied at a fixed width.
import ./calendar { day, hour, minute, second }
import ./cam { Cam }
import ./clockwork { Clockwork }
import ./long_run { Stretch }
import ./machine { Ball, Machine }
import ./narration
import ./notation
import ./rehearsal { Cue, Rehearsal }
import ./sculpture { Sculpture }
import ./simulation { Simulation }

const width = 32
const page_size = 64 * 1024  // about how much is written at a time

type Width = u8 where it <= width

// Text that's padded, so that it can be copied in one go. What follows overwrites the padding.
type Snippet { bytes: [u8; width], size: Width }

fn Snippet.of(text: [u8]) -> Snippet {
  var bytes = [u8(0); width]
  bytes[..text.size].copy_from(text)
  Snippet { bytes, size: Width(text.size) }
}

// A round lifts up to 24 balls after its first. One more place is kept blank.
const blank = 31

type Place = u8 where it <= blank

// A piece is the round's stamp, `lead`, the number of the ball at that place in the round, and
// `tail`. The mask is 0 to leave out the stamp, or else 255. Most lines are one piece.
type Piece { lead: Snippet, tail: Snippet, stamp_mask: u8, ball: Place }

fn Piece.of(text: [u8], stamp_mask: u8) -> Piece {
  Piece { lead: Snippet.of(text), tail: Snippet.of(""), stamp_mask, ball: blank }
}

// A round's stamp is its date and the digits of the time that stay the same all through it. Those
// are the first `digits` characters, if the round is within one `period`.
table Stamping | period: Int | digits: Int {
  ten_seconds  | 10 * second | 7
  one_minute   | minute      | 6
  ten_minutes  | 10 * minute | 4
  one_hour     | hour        | 3
  one_day      | day         | 0
}

// One of a day's rounds. `time` has the characters of "HH:MM:SS" as it begins.
type Slot { time: u64, template: Int }

// Runs a simulation, and calls `add` with a line for each event.
pub fn run<E>(edit state: Simulation, duration: Int, add: fn([u8]) fails E) {
  proved require state.is_in_step()
  claim if (old state).is_as_planned() { never fails simulation.Fault }

  long_run.run(edit state, duration, (current, progress) => match progress {
    :event(event) => add(narration.event_line(current, event))
    :stretch(stretch, rehearsed) => list_days(current.sculpture, rehearsed, stretch, add)
  })
}

fn list_days<E>(
  sculpture: Sculpture,
  rehearsed: Rehearsal,
  stretch: Stretch,
  add: fn([u8]) fails E,
) {
  var machine = stretch.machine
  design = sculpture.design
  layout = sculpture.layout
  beats = layout.beats_in_round()
  stamping = stamping_for(beats * design.timing.beat)
  (slots, templates) = plan_day(sculpture, rehearsed, stamping, machine.cam)
  numerals = List.filled_by(sculpture.balls + 1, Numeral.of)
  clockwork = Clockwork.new(layout)
  var page = Page {}, queue = List<Ball>(), date = stretch.from

  var ball = machine.tray.remove(0)
  if not machine.roll(sculpture, ball, 0, layout.day_rail) { panic("midnight tips the clock") }
  while date < stretch.end {
    machine.carry(sculpture, ball, from: layout.day_rail)

    // The cam's line names the month, so a month's first round is worded afresh.
    var new_month: List<Piece>? = none
    if date.day == 1 {
      eve = design.closing_beat(design.calendar.day_before(date))
      cues = rehearsed.cues(layout.loads_after(design.calendar, eve))
      new_month = template(sculpture, cues, 0, stamping, machine.cam)
    }

    // This lists the day's balls from one midnight's to the next.
    clockwork.run_day(edit machine.tray)
    queue.clear()
    queue.push(ball)
    queue.extend(machine.tray[..clockwork.beats()])
    machine.tray.remove_range(0, clockwork.beats())

    var stamp = Snippet.of("{notation.date_text(date)} ")
    time_at = Int(stamp.size)
    stamp.size = Width(time_at + stamping.digits)
    for round, slot in slots {
      stamp.bytes.store_le64(time_at, slot.time)
      pieces = if round == 0 and new_month is some(fresh) {
        fresh[..]
      } else {
        templates[slot.template][..]
      }

      page.add_round(pieces, stamp, queue[round * beats..][..beats + 1], numerals)
      if page.size >= page_size { page.flush(add) }
    }

    ball = queue[clockwork.beats()]
    date = design.calendar.day_after(date)
  }

  page.flush(add)
}

fn stamping_for(round_length: Int) -> Stamping {
  Stamping.all.first_where(each => each.period % round_length == 0) else :one_day
}

// Returns the rounds of a day that doesn't begin a month, and the templates that they refer to.
fn plan_day(
  sculpture: Sculpture,
  rehearsed: Rehearsal,
  stamping: Stamping,
  cam: Cam,
) -> (List<Slot>, List<List<Piece>>) {
  clock_rails = sculpture.layout.rails[..sculpture.layout.day_rail]
  beat = sculpture.design.timing.beat
  var slots = List<Slot>(), templates = List<List<Piece>>(), known = Map<(Int, Int), Int>()
  for time in 0..day by beat * sculpture.layout.beats_in_round() {
    depth = clock_rails.count(rail => rail.tips_at(time))
    begins = time % stamping.period
    index = known.get_or_insert((depth, begins), templates.size)
    if index == templates.size {
      cues = rehearsed.cues(sculpture.layout.clock_loads(depth))
      templates.push(template(sculpture, cues, begins, stamping, cam))
    }

    slots.push(Slot { time: notation.exact_time_text(time).load_le64(0), template: index })
  }

  (slots, templates)
}

// Words a round that begins at that time of day, or a whole number of periods later.
fn template(
  sculpture: Sculpture,
  cues: [Cue],
  begins: Int,
  stamping: Stamping,
  cam: Cam,
) -> List<Piece> {
  var pieces = List<Piece>()
  for cue in cues {
    phrase = narration.phrase(sculpture, cam, cue.event)
    time = notation.exact_time_text(begins + cue.time)
    lead = "{time[stamping.digits..]}  {phrase.before}"
    tail = "{phrase.after}\n"
    var stamp_mask: u8 = 255, rest = lead.bytes

    // The ball's number has to come between a lead and a tail.
    while rest.size > width {
      pieces.push(Piece.of(rest[..width], stamp_mask))
      (stamp_mask, rest) = (0, rest[width..])
    }

    pieces.push(Piece {
      lead: Snippet.of(rest),
      tail: Snippet.of(tail.bytes.first_items(width)),
      stamp_mask,
      ball: if phrase.ball is none { blank } else { Place(cue.ball) },
    })

    for more in tail.bytes[min(width, tail.size)..].chunks(width) { pieces.push(Piece.of(more, 0)) }
  }

  pieces
}

// A ball's digits, from the low byte up.
type Numeral { digits: u64, size: u8 } where size <= 5

fn Numeral.of(ball: Int) -> Numeral {
  digits = "{ball}"
  Numeral { digits: digits.load_le64_padded(), size: u8(digits.size) }
}

// The first `size` bytes are waiting to be written. `numerals` are those of the current round.
type Page {
  bytes: List<u8> = [],
  size: Size = 0,
  numerals: [Numeral; blank + 1] = [Numeral { digits: 0, size: 0 }; blank + 1],
}

const max_piece = 3 * width + 8

fn Page.flush<E>(edit self, add: fn([u8]) fails E) {
  add(@bytes[..@size])
  @size = 0
}

simd fn Page.add_round(
  edit self,
  pieces: [Piece],
  stamp: Snippet,
  balls: [Ball],
  numerals: [Numeral],
) {
  require balls.size <= blank

  for place, ball in balls { @numerals[place] = numerals[ball] }
  @bytes.grow_to(page_size + pieces.size * max_piece, 0)
  edit out = @bytes[..]
  stamp_bytes = copy stamp.bytes
  var end = @size
  for piece in pieces {
    numeral = @numerals[piece.ball]
    lead_at = Int(stamp.size & piece.stamp_mask)
    numeral_at = lead_at + piece.lead.size
    tail_at = numeral_at + numeral.size

    edit line = out[end..end + max_piece]
    line[..width].copy_from(stamp_bytes)
    line[lead_at..lead_at + width].copy_from(piece.lead.bytes)
    line.store_le64(numeral_at, numeral.digits)
    line[tail_at..tail_at + width].copy_from(piece.tail.bytes)
    end += tail_at + piece.tail.size
  }

  @size = end
}
