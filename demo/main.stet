// Plays a short session on a log of a billion lines, and prints an SVG picture of each step. A real
// program would make the same calls from its window's event handlers.

import markup
import random
import scrollbar { Edit, Marker, Options, Pointer, Rect, Scrollbar }

const line_count = 1_000_000_000
const visible_lines = 50

// A marker's priority is its level's place in this table.
table Level  | color: Str | count: Int {
  search_hit | "#3b82f6"  | 160
  warning    | "#f59e0b"  | 25
  error      | "#dc2626"  | 6
}

fn main() {
  var bar = Scrollbar(
    Rect { x: 52, y: 50, width: 26, height: 300 },
    line_count,
    visible_lines,
    Options { marker_lane: 12, marker_length: 4 },
  )
  bar.add_markers(scattered_markers())
  var panels: List<Html> = [draw(bar, "At the start")]

  // Drag the thumb 100 pixels.
  bar.press(Pointer { x: 58, y: 60, time: 0s })
  bar.move(Pointer { x: 58, y: 160, time: 1s })
  panels.push(draw(bar, "Drag"))

  // Hold Shift and move well to the side, where each pixel is one line.
  bar.move(Pointer { x: -200, y: 163, time: 2s, is_precise: true })
  bar.release(Pointer { x: -200, y: 163, time: 3s })
  panels.push(draw(bar, "3 pixels, precisely"))

  // Hold the button on the track for two seconds. The loop stands in for a timer.
  bar.press(Pointer { x: 58, y: 300, time: 4s })
  while bar.next_tick() is some(due) and due < 6s { bar.tick(due) }
  bar.release(Pointer { x: 58, y: 300, time: 6s })
  panels.push(draw(bar, "Page for 2 s"))

  // Click the last cluster that shows an error.
  if bar.clusters().last_where(cluster => level_of(cluster.shown) is :error)?.rect is some(rect) {
    click = Pointer { x: rect.x, y: rect.y, time: 7s }
    bar.press(click)
    bar.release(click)
    panels.push(draw(bar, "Click an error"))
  }

  bar.set_content(3 * line_count, visible_lines)
  panels.push(draw(bar, "The log triples"))

  // The view and the markers stay on their lines, which now have lower numbers.
  bar.apply_edits([Edit { start: 0, removed: line_count / 2 }])
  panels.push(draw(bar, "Drop old lines"))
  Console.print(side_by_side(panels).text())
}

fn scattered_markers() -> List<Marker> {
  var rng = random.new(7), markers = List<Marker>()
  for level in Level.all {
    for _ in 0..level.count {
      markers.push(Marker {
        position: rng.below(line_count),
        priority: Int(level),
        id: markers.size,
      })
    }
  }

  markers
}

fn level_of(marker: Marker) -> Level { Level.all[marker.priority] }

fn draw(bar: Scrollbar, title: Str) -> Html {
  var shapes: List<Html> = [fill(bar.track(), "#e5e7eb"), fill(bar.thumb(), "#4b5563")]
  for cluster in bar.clusters() {
    shapes.push(fill(cluster.rect, level_of(cluster.shown).color))
  }

  """
    <text x="65" y="20">{title}</text>
    <text x="65" y="38" fill="#6b7280">line {bar.offset.with_commas()}</text>
    {shapes}
    """
}

fn fill(rect: Rect, color: Str) -> Html {
  "<rect x='{rect.x}' y='{rect.y}' width='{rect.width}' height='{rect.height}' fill='{color}'/>"
}

fn side_by_side(panels: [Html]) -> Html {
  var placed = List<Html>()
  for index, panel in panels {
    placed.push("<g transform='translate({130 * index})'>{panel}</g>")
  }

  """
    <svg xmlns="http://www.w3.org/2000/svg" width="{130 * panels.size}" height="370"
      font-family="sans-serif" font-size="12" text-anchor="middle">
    <rect width="100%" height="100%" fill="white"/>{placed}</svg>
    """
}
