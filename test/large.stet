// Runs a million markers on content that keeps growing, and prints how long each job takes.

import random
import scrollbar { Marker, Pointer, Rect, Scrollbar }

const marker_count = 1_000_000
const frames = 200

fn main() {
  for length in [5_000_000_000, Int.max_value() - frames] { run(length) }
}

fn run(length: Int) {
  Console.print("{length.with_commas()} positions")
  var bar = Scrollbar(Rect { x: 0, y: 0, width: 16, height: 2000 }, length, visible: 50)
  var rng = random.new(1)
  markers = List.filled_by(marker_count, id => Marker {
    position: rng.below(length),
    priority: rng.below(100),
    id,
  })

  timed("add the markers, unsorted", 1, _ => bar.add_markers(markers))

  bar.press(Pointer { x: 5, y: 0, time: 0s })
  timed("grow, mark the new line and drag", frames, frame => {
    bar.set_content(length + frame + 1, 50)
    bar.add_markers([Marker { position: length + frame }])
    bar.move(Pointer { x: 5, y: 10 * frame, time: 16ms * frame })
  })

  timed("add one marker at the start", 10, _ => bar.add_markers([Marker { position: 0 }]))

  timed("list the clusters", frames, _ => {
    drawn = bar.clusters().sum(cluster => cluster.members.size)
    if drawn != marker_count + frames + 10 { panic("{drawn} markers were drawn") }
  })

  timed("hit a cluster", frames, y => {
    if bar.hit(12, y) is not :cluster(_) { panic("there's no cluster at {y}") }
  })

  if bar.offset != bar.max_offset() { panic("the drag didn't reach the end") }
}

fn timed(job: Str, times: Int, step: fn(Int)) {
  start = Clock.monotonic()
  for index in 0..times { step(index) }
  Console.print("  {job}: {((Clock.monotonic() - start) / times).micros()} us")
}
