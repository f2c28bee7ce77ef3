import scrollbar { Options, Pointer, Scrollbar }
import ./helpers { bar_of, billion, bounds, change, on_track, short_bar }

test "a press turns one page, and repeats after a delay" {
  (y, page) = each((500, 50), (100, -50))
  var bar = bar_of(billion, offset: 500_000_000)
  bar.press(on_track(y, 1s))
  bar.tick(1399ms)
  expect bar.offset == 500_000_000 + page and bar.next_tick() == 1400ms
  bar.tick(1400ms)
  expect bar.offset == 500_000_000 + 2 * page and bar.next_tick() == 1450ms
  bar.release(on_track(y, 1549ms))
  bar.tick(9s)
  expect bar.offset == 500_000_000 + 4 * page and bar.next_tick() is none
}

// In these, the thumb is 30 pixels long, and each page moves it by as much.

test "paging stops as soon as the thumb is under the pointer" {
  (start, y, stop) = each((0, 299, 450), (0, 300, 500), (950, 299, 450), (950, 300, 500))
  var bar = bar_of(1000, start)
  bar.press(on_track(y))
  bar.tick(1h)
  expect bar.offset == stop and bar.hit(5, y) is :thumb
}

test "paging follows a pointer that moves on, at its usual pace, and never turns back" {
  var bar = bar_of(1000)
  bar.press(on_track(100))
  bar.move(on_track(400, 10s))
  expect bar.offset == 150
  bar.move(on_track(0, 10.1s))
  expect bar.offset == 250
  bar.move(on_track(9000, 20s))
  expect bar.offset == 250
  bar.tick(30s)
  expect bar.offset == 950
}

test "paging starts again if growth takes the thumb away from the pointer" {
  var bar = bar_of(1000)
  bar.press(on_track(300))
  bar.tick(10s)
  bar.set_content(2000, 50)
  expect bar.hit(5, 300) is :after_thumb
  bar.tick(20s)
  expect bar.hit(5, 300) is :thumb
}

test "time that goes backward turns no pages" {
  var bar = bar_of(1000)
  bar.press(on_track(500, 10s))
  for now in [10.4s, 3s, 10.4s] { bar.tick(now) }
  expect bar.offset == 100
}

test "one tick catches up on trillions of pages" {
  var bar = Scrollbar(bounds, Int.max_value(), 50, Options { repeat_interval: 1us })
  bar.press(on_track(300))
  bar.tick(Duration.from_seconds(Int.max_value()))
  expect bar.thumb().y == 277
}

test "paging goes on with the pointer far aside, and through an edit" {
  var bar = bar_of(billion)
  bar.press(on_track(300))
  expect bar.offset == 50
  bar.move(Pointer { x: 900, y: 300, time: 100ms })
  bar.apply_edits([change(0, 0, 1000)])
  bar.tick(500ms)
  expect bar.offset == 1200
}

test "a release turns the pages that were due, and a cancel or a second press drops them" {
  var bar = bar_of(billion)
  bar.press(on_track(300))
  var released = copy bar, canceled = copy bar, pressed_again = copy bar

  released.release(on_track(300, 1s))
  expect released.offset == 700

  canceled.cancel()
  canceled.tick(1s)
  expect canceled.offset == 50

  pressed_again.press(on_track(300, 1s))
  expect pressed_again.offset == 100 and pressed_again.next_tick() == 1400ms
}

test "paging rests while an edit has the thumb past the pointer, and resumes at its pace" {
  var bar = bar_of(1000)
  bar.press(on_track(300))
  expect bar.offset == 50
  bar.apply_edits([change(0, 0, 9000)])
  bar.tick(1000ms)
  expect bar.offset == 9050
  bar.apply_edits([change(0, 9000, 0)])
  expect bar.offset == 50 and bar.next_tick() == 1050ms
  bar.tick(1050ms)
  expect bar.offset == 100
}

test "on every small bar, a held press stops where turning pages by hand would" {
  page = each(1, 2, 7)
  var bar = short_bar(each(4, 5, 9, 16), each(0..30), page, each(1, 3))
  for start in 0..=bar.max_offset() {
    for y in 0..bar.track().height {
      bar.scroll_to(start)
      var by_hand = copy bar
      step = if y < bar.thumb().y { -page } else { page }
      for _ in 0..30 {
        if by_hand.hit(5, y) is not :thumb { by_hand.scroll_by(step) }
      }

      bar.press(on_track(y))
      bar.release(on_track(y, 1h))
      expect bar.offset == by_hand.offset and bar.hit(5, y) is :thumb
    }
  }
}

test "how often the caller ticks makes no difference to paging" (length: u16, gaps: List<u8>) {
  var often = short_bar(600, length, 7), now = 0s
  often.press(on_track(400))
  var once = copy often
  for gap in gaps {
    now += Duration.from_ms(gap)
    often.tick(now)
  }

  once.tick(now)
  expect often.offset == once.offset and often.next_tick() == once.next_tick()
}
