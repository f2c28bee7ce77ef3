fn scale_of(length: Position, page: Page, track: TrackLength = 600) -> Scale {
  Scale { length, page, track, min_thumb: 24 }
}

test "the thumb is as long as the share that's in view" {
  expect scale_of(200, 50).thumb_length() == 150
  expect scale_of(200, 50).thumb_start(75) == 225
}

test "the thumb stays big enough to grab" {
  expect scale_of(each(1_000_000_000, Int.max_value()), 50).thumb_length() == 24
}

test "the thumb fills the track when everything is in view" {
  scale = scale_of(each(0, 1, 50), 50)
  expect scale.thumb_length() == 600 and scale.thumb_start(0) == 0
}

test "the thumb leaves room to move, however little is out of view or short the track" {
  expect scale_of(1_000_002, 1_000_000).thumb_length() == 598
  expect scale_of(1_000_000, 50, track: 10).thumb_length() == 8
}

test "one position from an end, the thumb is one pixel from it" {
  scale = scale_of(each(1_000_000_000, Int.max_value()), 50)
  last = scale.max_offset()
  expect [0, 1, last - 1, last].map(offset => scale.thumb_start(offset)) == [0, 1, 575, 576]
}
