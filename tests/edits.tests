import scrollbar { BadEdits, Marker, Position }
import ./helpers { bar_of, billion, change, markers_of }

const most = Int.max_value()

test "the view follows its first line when earlier history is loaded, even from offset 0" {
  var bar = bar_of(1000)
  bar.apply_edits([change(0, 0, 500)])
  expect bar.offset == 500 and bar.max_offset() == 1450 and bar.thumb().y == 199
}

test "an edit at the old length is plain growth" {
  (length, offset) = each((0, 0), (1000, 950))
  var bar = bar_of(length, offset)
  bar.apply_edits([change(length, 0, 500)])
  expect bar.offset == offset and bar.max_offset() == length + 450
}

test "a view whose first line is replaced goes to the start of the replacement" {
  (before, after) = each((99, 99), (100, 100), (120, 100), (149, 100), (150, 120), (400, 370))
  var bar = bar_of(1000, before)
  bar.apply_edits([change(100, 50, 20)])
  expect bar.offset == after and bar.max_offset() == 920
}

test "even an empty replacement starts between what its neighbors insert" {
  var bar = bar_of(1000, offset: each(100, 109))
  bar.apply_edits([change(100, 0, 7), change(100, 10, 0), change(110, 0, 30)])
  expect bar.offset == 107
}

test "the offset is only brought back within the content after the whole batch" {
  var bar = bar_of(1000, offset: 950), cut = bar_of(1000, offset: 950)
  bar.apply_edits([change(960, 40, 0), change(1000, 0, 100)])
  expect bar.offset == 950 and bar.max_offset() == 1010
  cut.apply_edits([change(960, 40, 0)])
  expect cut.offset == 910
}

test "a batch is refused if an edit is beyond the content or out of order" {
  var bar = bar_of(1000, offset: 400)
  beyond = each(change(999, 2, 0), change(1001, 0, 0), change(most, most, 0))
  expect bar.apply_edits([beyond]) fails :beyond_content
  expect bar.apply_edits([change(100, 10, 0), change(105, 0, 1)]) fails :out_of_order
  expect bar.apply_edits([change(200, 0, 1), change(100, 0, 1)]) fails :out_of_order
  expect bar.offset == 400 and bar.max_offset() == 950
}

test "the reason for a refusal doesn't depend on which fault comes first in the batch" {
  var bar = bar_of(1000)
  (huge, early, beyond) = (change(200, 0, most), change(100, 0, 1), change(999, 2, 0))
  expect bar.apply_edits([huge, early, beyond]) fails :beyond_content
  expect bar.apply_edits([huge, early]) fails :out_of_order
  expect bar.apply_edits([huge, huge, huge]) fails :too_large
}

test "a refusal says what's wrong with the batch" {
  expect "{BadEdits.beyond_content}" == "an edit reaches beyond the content"
  expect "{BadEdits.out_of_order}" == "an edit starts before the end of the one before it"
  expect "{BadEdits.too_large}" == "the edits would take the length or a marker beyond 2^63 - 1"
}

test "only a batch's final length has to fit in 63 bits" {
  var bar = bar_of(most)
  expect bar.apply_edits([change(0, 0, 5)]) fails :too_large
  bar.apply_edits([change(0, 0, 5), change(100, 5, 0)])
  expect bar.offset == 5 and bar.max_offset() == most - 50
}

fn markers_at(positions: [Position]) -> List<Marker> {
  positions.map(position => Marker { position })
}

test "a marker moves for earlier history, and not for plain growth" {
  (length, position, y) = each((1000, 510, 204), (0, 10, 12))
  var bar = bar_of(length)
  bar.add_markers(markers_at([10]))
  expect bar.apply_edits([change(0, 0, 500)]).is_empty()
  expect markers_of(bar) == markers_at([position]) and bar.clusters()[0].rect.y == y
}

test "markers on replaced lines are handed back" {
  var bar = bar_of(1000, offset: 400)
  bar.add_markers(markers_at([150, 149, 100, 99]))
  expect bar.apply_edits([change(100, 50, 20)]) == markers_at([100, 149])
  expect markers_of(bar) == markers_at([99, 120])
}

test "clusters and hits show an edit at once" {
  low = Marker { position: 750_000_000, priority: 1, id: 1 }
  high = Marker { position: 750_000_900, priority: 9, id: 2 }
  var split = bar_of(billion)
  split.add_markers([low, high])
  expect split.clusters().map(cluster => (cluster.rect.y, cluster.shown.id)) == [(450, 2)]
  var cut = copy split

  split.apply_edits([change(750_000_500, 0, billion)])
  expect split.clusters().map(cluster => (cluster.rect.y, cluster.shown.id)) == [(225, 1), (525, 2)]
  expect split.hit(12, 450) is :nothing and split.hit(12, 525) == :cluster(split.clusters()[1])

  expect cut.apply_edits([change(750_000_900, 1, 0)]) == [high]
  expect cut.hit(12, 450) is :cluster(found) and found.rect.y == 450 and found.shown == low
}

test "a marker beyond the content moves with a log that drops old lines" {
  var bar = bar_of(1000, offset: 950)
  bar.add_markers(markers_at([980, 1020]))
  bar.apply_edits([change(0, 100, 0), change(1000, 0, 100)])
  expect bar.offset == 850 and bar.max_offset() == 950
  expect markers_of(bar) == markers_at([880, 920])
}

test "a marker may be moved to the largest position, and no further" {
  var bar = bar_of(1000)
  bar.add_markers(markers_at([5, most - 1]))
  bar.apply_edits([change(0, 0, 1)])
  expect bar.apply_edits([each(change(0, 0, 1), change(0, 10, 11))]) fails :too_large
  expect markers_of(bar) == markers_at([6, most]) and bar.offset == 1 and bar.max_offset() == 951
}
