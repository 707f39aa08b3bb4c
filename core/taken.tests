import ./slot { Slot }

const center = Point { x: -1, y: -1 }

// The first and the last of these slabs share a list, and the last is short.
const slabs = [0, 1, list_count]
const size = list_count * slab_size + 5

test "a slab's holes and its chart are for just its own corners" {
  points = List.filled_by(size, at => Point { x: i32(at), y: 7 })
  last = list_count * slab_size
  layers: List<List<Int>> = [[3, 4, last + 4, 2047], [last, 2048, 0], [last + 1, last + 2, 9]]

  var lists = Lists.new(), notes = List<Note>(), holed = copy points, chart = Chart.new()
  for layer in layers {
    notes.extend(layer.map(at => Slot.note(u32(at))))
    lists.add(edit notes, notes.size - layer.size)
    for at in layer { holed[at] = center }

    for index in slabs {
      (start, end) = (index * slab_size, min((index + 1) * slab_size, size))
      var room = List.filled(end - start, center)
      is_copied = lists.copy_with_holes(
        notes,
        points,
        u32(start),
        center,
        edit room,
        proof_only([]),
        proof_only([]),
      )
      expect holed[start..end] == if is_copied { room[..] } else { points[start..end] }

      lists.draw(edit chart, notes, u32(start))
      expect chart.rows.sum(row => row.count_ones())
        == holed[start..end].count(point => point == center)
      for number, note in notes {
        if start <= note.position() < end {
          expect chart.numbers[note.position() - start] == number
        }
      }
    }
  }
}
