// Where things go on the chart of everyone's path. An x runs from 0 at the left to 100 at the
// right, and a height is a percentage, from 0 at the bottom.
import ../../share/forecaster { Forecaster }

// Revisions come in bursts, as after a model run, and spacing them evenly pulls those apart.
pub table Spacing | label: Str {
  by_time         | "By time"
  by_move         | "Move by move"
}

pub data Axis {
  spacing: Spacing,
  start: Moment,
  end: Moment,
  move_times: List<Moment>,
  known_at: Moment? = none,
}

// Runs from the first number to `until`. It's stretched to the last number if that's later, as it
// is when the device's clock is slow.
pub fn Axis.new(
  forecasters: [Forecaster],
  until: Moment,
  known_at: Moment?,
  spacing: Spacing,
) -> Axis {
  beginnings = forecasters.map(it => it.began_at)

  // A shared move is one step, or the line would rest at the halfway point.
  move_times = forecasters.flat_map(it => it.revisions()).map(revision => revision.at)
  start = beginnings.min() else until
  latest = (beginnings + move_times).max() else until
  end = max(max(until, latest), start + 1s)
  var axis = Axis { spacing, start, end, move_times, known_at }

  // It also reaches the time when the answer became known, unless that would crush the paths.
  if known_at is some(known) and start - (end - start) <= known <= end + (end - start) {
    axis.start = min(start, known)
    axis.end = max(end, known)
  }

  axis
}

pub fn Axis.x(self, at: Moment) -> F64 {
  match @spacing {
    :by_time => 100.0 * (at - @start).float_seconds() / (@end - @start).float_seconds()
    :by_move => {
      moves = F64(@move_times.count(time => time <= at))

      // A first number has no step of its own, but has to be on its side of the mark.
      if @known_at is some(known) and at >= known {
        return @step_x(max(moves, @steps_to_mark(known) + 0.25))
      }

      @step_x(moves)
    }
  }
}

fn Axis.step_x(self, steps: F64) -> F64 { 100.0 * steps / F64(@move_times.size + 1) }

fn Axis.steps_to_mark(self, known: Moment) -> F64 {
  F64(@move_times.count(time => time < known)) + 0.5
}

// Where to mark the time when the answer became known. One that's off the chart is at its edge.
pub fn Axis.mark_x(self, known: Moment) -> F64 {
  match @spacing {
    :by_time => @x(max(@start, min(known, @end)))
    :by_move => @step_x(@steps_to_mark(known))
  }
}

// The corners of a forecaster's line, for a polyline. A number holds until it's revised, so the
// line goes in steps. It comes in two parts, the second from where their hindsight begins, and
// either may be empty.
pub fn Axis.corners(self, forecaster: Forecaster) -> (Text, Text) {
  var corners: List<Text> = [corner(@x(forecaster.began_at), forecaster.first)]
  for move in forecaster.moves {
    corners.push(corner(@x(move.at), move.from))
    corners.push(corner(@x(move.at), move.to))
  }

  corners.push(corner(100.0, forecaster.last))
  if forecaster.begins_in_hindsight() { return ("", corners.join(" ")) }
  counted = forecaster.moves.find_where(it => it.is_hindsight) else return (corners.join(" "), "")
  joint = 2 * counted + 1
  (corners[..joint + 1].join(" "), corners[joint..].join(" "))
}

fn corner(x: F64, percent: Int) -> Text { "{x.to_fixed(1)},{100 - percent}" }

const tick_steps = [1m, 5m, 15m, 30m, 1h, 3h, 6h, 12h, 24h, 48h, 168h, 672h, 2_184h]

// Up to five round times to mark, on a clock that's `offset` ahead of UTC.
pub fn Axis.ticks(self, offset: Duration) -> List<Moment> {
  step = tick_steps.first_where(it => @end - @start < it * 5) else @end - @start
  var ticks = List<Moment>(), tick = (@start + offset).round_up(step) - offset
  while tick <= @end {
    ticks.push(tick)
    tick = tick + step
  }

  ticks
}

// A height for each line's label, as near to the line's end as it can be while it's `gap` from the
// others. The gap shrinks if they wouldn't all fit.
pub fn label_heights(ends: [Int], gap: F64) -> List<F64> {
  room = min(gap, 100.0 / F64(max(ends.size - 1, 1)))
  lowest_first = List.filled_by(ends.size, i => i).sorted_by(i => ends[i])
  var heights = ends.map(end => F64(end)), floor = 0.0, ceiling = 100.0
  for i in lowest_first {
    heights[i] = max(heights[i], floor)
    floor = heights[i] + room
  }

  for i in reverse lowest_first {
    heights[i] = min(heights[i], ceiling)
    ceiling = heights[i] - room
  }

  heights
}
