// Finds the corners that peeling has taken from a slab, while they're still where they were.
//
// Each has a note in the pool. The notes of a slab are linked, so that a copy of the slab can be
// given holes, which hide those corners from the next layers.

import ./point { Point }
import ./slab { slab_size }
import ./slot { Note }

// A longer array's slabs share these lists.
const list_count = 1024

// A link is one more than a note's position in the pool, or 0 for none.
pub type Lists { latest: [i32; list_count] = [0; list_count] }

pub fn Lists.new() -> Lists {
  claim result.are_of([])

  Lists {}
}

// Where one slab's corners are. A row has a bit for each of 64 places, from the last to the first,
// and a place that has a corner has the number of its note.
pub type Chart {
  pub readonly rows: [u64; slab_size / 64] = [0; slab_size / 64],
  pub readonly numbers: [i32; slab_size] = [0; slab_size],
}

pub fn Chart.new() -> Chart { Chart {} }

pub spec fn Chart.has(self, place: Int) -> Bool {
  0 <= place < slab_size and has_bit(@rows[place / 64], 63 - place % 64)
}

pub spec fn Chart.is_of(self, notes: [Note], start: Int) -> Bool {
  @has_notes_from(notes, 0, start)
}

spec fn Chart.has_notes_from(self, notes: [Note], from: Size, start: Int) -> Bool {
  (every k in from..notes.size {
    if start <= notes[k].position() < start + slab_size { @has(notes[k].position() - start) }
  })
    and every place in 0..slab_size {
      if @has(place) {
        0 <= @numbers[place] < notes.size and notes[@numbers[place]].position() == start + place
      }
    }
}

// Whether the notes say where some corners are among the points, and `holed` has the center there.
pub spec fn are_noted(
  notes: [Note],
  corners: [Point],
  points: [Point],
  holed: [Point],
  center: Point,
) -> Bool {
  notes.size == corners.size
    and holed.size == points.size
    and (every k, note in notes {
      note.position() < points.size
        and points[note.position()] == corners[k]
        and holed[note.position()] == center
    })
    and (every later in 0..notes.size {
      every earlier in 0..later { notes[earlier].position() != notes[later].position() }
    })
    and every at in 0..points.size {
      holed[at] == points[at] or any k in 0..notes.size { notes[k].position() == at }
    }
}

// Whether following a list's links visits just its notes, from the latest back.
pub spec fn Lists.are_of(self, notes: [Note]) -> Bool {
  opaque

  (every list in 0..list_count { is_link(@latest[list], notes, notes.size, list) })
    and every k, note in notes { is_link(note.link(), notes, k, list_of(note.position())) }
}

// Whether a link is to a list's last note before `end`.
spec fn is_link(link: Int, notes: [Note], end: Int, list: Int) -> Bool {
  0 <= link <= end <= notes.size
    and (link == 0 or list_of(notes[link - 1].position()) == list)
    and every k in link..end { list_of(notes[k].position()) != list }
}

// Whether the room has a copy of the slab at `start`, with the holes of the notes from some place
// on.
spec fn has_holes_from(
  room: [Point],
  notes: [Note],
  from: Int,
  points: [Point],
  start: Int,
  center: Point,
) -> Bool {
  0 <= start <= start + room.size <= points.size
    and 0 <= from
    and (every k in from..notes.size {
      if start <= notes[k].position() < start + room.size {
        room[notes[k].position() - start] == center
      }
    })
    and every place in 0..room.size {
      room[place] == points[start + place] or any k in 0..notes.size {
        notes[k].position() == start + place and room[place] == center
      }
    }
}

inline fn list_of(position: u32) -> Size { position / slab_size % list_count }

// Links the notes from some place on.
pub fn Lists.add(edit self, edit notes: [Note], from: Size) {
  require from <= notes.size <= i32.max_value()
  proved require @are_of(notes[..from])
  claim @are_of(notes) and every k, note in notes { note.position() == (old notes)[k].position() }

  for k in from..notes.size {
    invariant @are_of(notes[..k])

    list = list_of(notes[k].position())
    notes[k].link() = @latest[list]
    @latest[list] = i32(k + 1)
  }
}

// Copies the slab at `start` to the room and makes its holes there, unless it has none.
pub fn Lists.copy_with_holes(
  self,
  notes: [Note],
  points: [Point],
  start: u32,
  center: Point,
  edit room: [Point],
  corners: ProofOnly<List<Point>>,
  holed: ProofOnly<List<Point>>,
) -> Bool {
  require start + room.size <= points.size
  proved require start % slab_size == 0 and room.size <= slab_size
  proved require @are_of(notes) and are_noted(notes, corners, points, holed, center)
  claim holed[start..start + room.size]
    == if result { room } else { points[start..start + room.size] }

  var link = @latest[list_of(start)]
  if link == 0 { return false }

  room.copy_from(points[start..start + room.size])
  while link > 0 {
    decreases link
    invariant link <= notes.size and has_holes_from(room, notes, link, points, start, center)
    invariant link == 0 or (link > 0 and list_of(notes[link - 1].position()) == list_of(start))

    // A layer's notes for one slab are mostly together, and stepping is quicker than a link.
    var next = link
    while next > 0 and start <= notes[next - 1].position() < start + room.size {
      decreases next
      invariant 0 <= next <= link and has_holes_from(room, notes, next, points, start, center)
      invariant next == link or list_of(notes[next].position()) == list_of(start)

      next -= 1
      room[notes[next].position() - start] = center
    }

    link = notes[min(next, link - 1)].link()
  }

  true
}

// Charts the slab at `start`.
pub fn Lists.draw(self, edit chart: Chart, notes: [Note], start: u32) {
  proved require start % slab_size == 0 and @are_of(notes)
  claim chart.is_of(notes, start)

  chart.rows.fill(0)
  var link = @latest[list_of(start)]
  while link > 0 {
    decreases link
    invariant 0 <= link <= notes.size and chart.has_notes_from(notes, link, start)
    invariant link == 0 or list_of(notes[link - 1].position()) == list_of(start)

    note = notes[link - 1]
    place = Int(note.position()) - start
    if 0 <= place < slab_size { chart.add(place, link - 1) }
    link = note.link()
  }
}

inline fn Chart.add(edit self, place: Size, number: i32) {
  require place < slab_size
  claim every other in 0..slab_size { @has(other) == (other == place or (old self).has(other)) }
  claim every other in 0..slab_size {
    @numbers[other] == if other == place { number } else { (old @numbers)[other] }
  }

  @rows[place / 64] |= u64(1) << (63 - place % 64)
  @numbers[place] = number
}
