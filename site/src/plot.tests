import ../../share/terms { Percent }

fn at(hours: Int) -> Moment { Moment.epoch() + 1h * hours }

fn spanning(start: Moment, end: Moment) -> Axis {
  Axis { spacing: :by_time, start, end, move_times: [] }
}

test "ticks fall on the reader's own round times" {
  expect spanning(at(1), at(13)).ticks(0s) == [at(3), at(6), at(9), at(12)]
  expect spanning(at(9), at(90)).ticks(-7h) == [at(31), at(55), at(79)]
}

test "labels stay at their lines' ends unless they would overlap" {
  expect label_heights([60, 20], 8.0) == [60.0, 20.0]
  expect label_heights([52, 50, 50], 8.0) == [66.0, 50.0, 58.0]
  expect label_heights([100, 99], 8.0) == [100.0, 92.0]
}

test "labels never overlap or leave the chart" (ends: List<Percent>) {
  heights = label_heights(ends.map(end => Int(end)), 8.0)
  least_gap = if ends.size <= 13 { 7.999 } else { 99.9 / F64(ends.size - 1) }
  expect heights.all(height => -0.001 <= height <= 100.001)
  for i, height in heights {
    expect heights[..i].all(other => (height - other).abs() >= least_gap)
  }
}
