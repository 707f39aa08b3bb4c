// Why the ball ends up with every corner, and the ring says which is which.

part of snowball

// Whether the notes are for different positions, and the corners before `end` are still at those.
pub spec fn are_waiting(notes: [Note], corners: [Point], points: [Point], end: Int) -> Bool {
  notes.size == corners.size
    and (every k, note in notes {
      note.position() < points.size
        and (note.position() >= end or points[note.position()] == corners[k])
    })
    and are_apart(notes)
}

spec fn are_apart(notes: [Note]) -> Bool {
  every later in 0..notes.size {
    every earlier in 0..later { notes[earlier].position() != notes[later].position() }
  }
}

spec fn count_from(notes: [Note], start: Int) -> Int {
  notes.count(note => note.position() >= start)
}

// Whether the ball has met just the corners from some position on.
spec fn Ball.is_past(self, noted: [Note], position: Int) -> Bool {
  every note in noted { (note.position() >= position) == (note.position() >= @start) }
}

// The ball as it was some steps ago.
spec fn Ball.back(self, steps: Int) -> Ball {
  require 0 <= steps, max(@first, max(@start, @end)) + steps <= u32.max_value()

  Ball { start: @start + steps, end: @end + steps, first: @first + steps }
}

// Where the ring has the number of the corner at some position.
spec fn Ball.slot(self, at: Int, ring_size: Int) -> Int {
  beyond = @first + at - @start
  if beyond < ring_size { beyond } else { beyond - ring_size }
}

// Whether the ball has just the corners that it has met, and the ring has their numbers. `noted` is
// the notes as they were at first.
spec fn Ball.holds(self, points: [Point], notes: [Note], noted: [Note], corners: [Point]) -> Bool {
  opaque

  claim if result { @fits(points, notes) and noted.size == notes.size }

  @fits(points, notes)
    and noted.size == notes.size
    and (every k, note in notes {
      note.link() == noted[k].link() and note.position() == noted[k].position()
    })
    and are_waiting(noted, corners, points, @start)
    and @end - @start == count_from(noted, @start)
    and (every at in @start..@end { corners.get(@number_at(notes, at)) == points[at] })
    and every k, note in noted {
      note.position() < @start or any at in @start..@end { @number_at(notes, at) == k }
    }
}

spec fn Ball.number_at(self, notes: [Note], at: Int) -> Int {
  opaque

  if notes.get(@slot(at, notes.size)) is some(note) { note.ring_entry() } else { -1 }
}

spec fn Ball.fits(self, points: [Point], notes: [Note]) -> Bool {
  @start <= @end <= points.size <= u32.max_value()
    and 0 < notes.size <= i32.max_value()
    and max(@first, @end - @start) <= notes.size
}

proof fn wraps_around(
  ball: Ball,
  points: [Point],
  notes: [Note],
  noted: [Note],
  corners: [Point],
  first: Size,
) {
  require ball.holds(points, notes, noted, corners)
  require first == if ball.first == 0 { notes.size } else { ball.first }

  spec wrapped = Ball { ..ball, first }
  claim wrapped.holds(points, notes, noted, corners)
}

proof fn passes_one(
  ball: Ball,
  points: [Point],
  earlier: [Point],
  notes: [Note],
  ring: [Note],
  noted: [Note],
  corners: [Point],
) {
  require max(ball.first, max(ball.start, ball.end)) < u32.max_value()

  spec before = ball.back(1)

  require before.holds(earlier, ring, noted, corners), before.is_past(noted, ball.start)
  require points == earlier
    .with_item_at(ball.start, earlier[ball.end])
    .with_item_at(ball.end, earlier[ball.start])
  require notes == with_number(ring, ball.first, ring[ball.slot(ball.end, ring.size)].ring_entry())

  claim ball.holds(points, notes, noted, corners)

  prove every at in before.start..before.end {
    before.number_at(ring, at)
      == ball.number_at(notes, if at == ball.end { ball.start } else { at })
  }
}

spec fn with_number(ring: [Note], slot: Int, number: i32) -> [Note] {
  require 0 <= slot < ring.size

  var note = ring[slot]
  note.ring_entry() = number
  ring.with_item_at(slot, note)
}

proof fn picks_one_up(
  ball: Ball,
  before: Ball,
  points: [Point],
  notes: [Note],
  ring: [Note],
  noted: [Note],
  corners: [Point],
  number: i32,
) {
  require before.holds(points, ring, noted, corners)
  require ball.start == before.start - 1, ball.end == before.end
  require ball.first + 1 == if before.first == 0 { ring.size } else { before.first }
  require 0 <= number < noted.size, noted[number].position() == ball.start
  require notes == with_number(ring, ball.first, number)
  claim ball.holds(points, notes, noted, corners)

  counts_one_more(noted, number)
  prove ball.fits(points, notes) and ball.number_at(notes, ball.start) == number
}

proof fn counts_one_more(notes: [Note], number: Int) {
  require are_apart(notes), 0 <= number < notes.size
  decreases notes.size
  claim count_from(notes, notes[number].position())
    == count_from(notes, notes[number].position() + 1) + 1

  if number < notes.size - 1 { counts_one_more(notes[..notes.size - 1], number) }
}

proof fn lines_up(
  lists: Lists,
  ball: Ball,
  front: [Point],
  points: [Point],
  notes: [Note],
  noted: [Note],
  corners: [Point],
) {
  require lists.are_of(noted), ball.holds(points, notes, noted, corners)
  require ball.start == 0, ball.end == notes.size
  require front == points[ball.end - ball.first..ball.end] + points[..ball.end - ball.first]
  claim homes.lead_to(notes, front, corners) and homes.are_in_range(notes)

  prove every slot, note in notes { corners.get(note.ring_entry()) == front[slot] } by {
    at = slot - ball.first + if slot < ball.first { notes.size } else { 0 }
    prove ball.number_at(notes, at) == note.ring_entry() and points[at] == front[slot]
  }
}
