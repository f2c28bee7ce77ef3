// Runs a million markers on content that grows and is edited, and prints how long each job takes.

import random
import scrollbar { Edit, Marker, Options, Pointer, Rect, Scrollbar }

const marker_count = 1_000_000
const frames = 200

fn main() {
  for length in [5_000_000_000, Int.max_value() - frames] { run(length) }
  replace_all()
  for marker_length in [2, 4, 100, 0x7fff_ffff] { long_markers(marker_length) }
}

fn run(length: Int) {
  Console.print("{length.with_commas()} positions")
  var bar = Scrollbar(Rect { x: 0, y: 0, width: 16, height: 2000 }, length, visible: 50)
  var rng = random.new(1)
  markers = List.filled_by(marker_count, id => Marker {
    position: rng.below(length),
    priority: rng.below(100),
    id,
  })

  timed("add the markers, unsorted", 1, _ => bar.add_markers(markers))

  bar.press(Pointer { x: 5, y: 0, time: 0s })
  timed("grow, mark the new line and drag", frames, frame => {
    bar.set_content(length + frame + 1, 50)
    bar.add_markers([Marker { position: length + frame }])
    bar.move(Pointer { x: 5, y: 10 * frame, time: 16ms * frame })
  })

  timed("add one marker at the start", 10, _ => bar.add_markers([Marker { position: 0 }]))

  timed("list the clusters", frames, _ => {
    drawn = bar.clusters().sum(cluster => cluster.members.size)
    if drawn != marker_count + frames + 10 { panic("{drawn} markers were drawn") }
  })

  timed("hit a cluster", frames, y => {
    if bar.hit(12, y) is not :cluster(_) { panic("there's no cluster at {y}") }
  })

  if bar.offset != bar.max_offset() { panic("the drag didn't reach the end") }

  timed("drop the first line", 10, _ => { bar.apply_edits([Edit { start: 0, removed: 1 }]) })
  timed("remove everything", 1, _ => {
    bar.apply_edits([Edit { start: 0, removed: length + frames - 10 }])
    if not bar.clusters().is_empty() { panic("a marker outlived its line") }
  })
}

// Removes every 10,000th of a billion positions, with a marker on every 1,000th.
fn replace_all() {
  Console.print("1,000,000,000 positions")
  var bar = Scrollbar(Rect { x: 0, y: 0, width: 16, height: 600 }, 1_000_000_000, visible: 50)
  bar.scroll_to(500_000_001)
  bar.add_markers(List.filled_by(marker_count, i => Marker { position: 1000 * i }))
  changes = List.filled_by(100_000, i => Edit { start: 10_000 * i, removed: 1 })

  var removed = List<Marker>()
  timed("apply 100,000 edits", 1, _ => { removed = bar.apply_edits(changes) })

  if bar.max_offset() != 999_900_000 - 50 or bar.offset != 499_950_000 {
    panic("the view is at {bar.offset} of {bar.max_offset()}")
  }

  if removed != changes.map(change => Marker { position: change.start }) {
    panic("the wrong markers were handed back")
  }

  kept = bar.clusters().flat_map(cluster => cluster.members)
  if kept.size != 900_000 or kept[0].position != 999 or kept[899_999].position != 999_899_000 {
    panic("the wrong markers were kept")
  }
}

// Each marker is more urgent than the last, so what's drawn first depends on the lane's far end.
fn long_markers(marker_length: Int) {
  Console.print("markers {marker_length.with_commas()} pixels long")
  bounds = Rect { x: 0, y: 0, width: 16, height: 2000 }
  var bar = Scrollbar(bounds, 1_000_000_000, visible: 50, options: Options { marker_length })
  bar.add_markers(List.filled_by(marker_count, i => Marker { position: 1000 * i, priority: i }))

  length = min(marker_length, bounds.height)
  timed("list the clusters", 20, _ => {
    clusters = bar.clusters()
    if clusters.size != bounds.height / length { panic("{clusters.size} clusters were drawn") }
    if clusters.sum(cluster => cluster.members.size) != marker_count { panic("a marker was lost") }
  })

  timed("hit a cluster", 20, y => {
    :cluster(found) = bar.hit(12, y) else panic("there's no cluster at {y}")
    if found.rect.y != y - y % length { panic("the wrong cluster is at {y}") }
  })
}

fn timed<E>(job: Str, times: Int, step: fn(Int) fails E) {
  start = Clock.monotonic()
  for index in 0..times { step(index) }
  Console.print("  {job}: {((Clock.monotonic() - start) / times).micros()} us")
}
