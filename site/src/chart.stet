// The chart of everyone's path. Only the lines are SVG, which is stretched to fit. The words and
// the dots are laid over it, so that they keep their size on a phone.
import locale
import ../../share/forecaster { Forecaster }
import ../../src/room { Room }
import ./clock { day_and_time }
import ./direction { isolated }
import ./plot { Axis, Spacing }

const color_count = 8

// Within this many percentage points, a circle covers part of another's number.
const dot_reach = 5

pub view PathChart(room: Room, until: Moment) {
  var spacing = Spacing.by_time

  <section aria-labelledby="chart-title">
    <header>
      <hgroup>
        <h2 id="chart-title">"Everyone's path"</h2>
        <p>
          "Each circle is a revision, and has the number of the post that caused it."
          if room.forecasters.any(it => it.moves.any(move => move.ends_halfway)) {
            " One that two posts share has a circle for each half."
          }
          if room.set_aside > 0 {
            " Dotted lines and dashed squares are hindsight, which isn't scored."
          }
        </p>
      </hgroup>
      <div class="segmented" role="group" aria-label="Spacing">
        for choice in Spacing.all {
          <button aria-pressed={choice == @spacing} on.click={@spacing = choice}>
            {choice.label}
          </button>
        }
      </div>
    </header>
    if room.forecasters.is_empty() {
      <p class="empty">"There are no numbers to chart."</p>
    } else {
      <Plot room={room} axis={Axis(room.forecasters, until, room.known_at, @spacing)}/>
    }
  </section>
}

view Plot(room: Room, axis: Axis) {
  var singled_out: Text? = none
  live heights = plot.label_heights(room.forecasters.map(it => Int(it.last)), 7.0)

  <div class="chart" class.marked={room.known_at is not none}>
    <div class="plot">
      for percent in [0, 25, 50, 75, 100] {
        <div class="level" class.truth={room.truth == percent} style.bottom="{percent}%">
          <span>"{percent}%"</span>
          if room.truth == percent { <strong>"What happened"</strong> }
        </div>
      }
      if axis.spacing is :by_time { <Ticks axis={axis}/> }
      if room.known_at is some(known) { <KnownMark known={known} axis={axis}/> }
      for i, forecaster in room.forecasters {
        is_singled_out = @singled_out == forecaster.id
        ends_in_hindsight = forecaster.ends_in_hindsight()

        <div
          class="series series-{i % color_count + 1}"
          class.dashed={i >= color_count}
          class.mine={forecaster.is_me}
          class.faded={@singled_out is not none and not is_singled_out}
        >
          <Line forecaster={forecaster} axis={axis}/>
          <button
            class="plain line-label"
            class.hindsight={ends_in_hindsight}
            style.bottom="{@heights[i]}%"
            aria-pressed={is_singled_out}
            data-tip="Single out {isolated(forecaster.name)}"
            on.click={@singled_out = if is_singled_out { none } else { forecaster.id }}
          >
            <b>"{forecaster.last}%"</b>
            " {isolated(forecaster.name)}"
            if ends_in_hindsight { <small>" hindsight"</small> }
          </button>
        </div>
      }
    </div>
  </div>
}

view KnownMark(known: Moment, axis: Axis) {
  x = axis.mark_x(known)

  <div class="known-mark" style.left="{x}%"></div>
  <strong class="known-label" style.left="{x}%" style.translate="{-x}% 0">
    "Answer known {day_and_time(known)}"
    if axis.spacing is :by_time and known < axis.start { ", before the chart begins" }
    if axis.spacing is :by_time and known > axis.end { ", after the chart ends" }
  </strong>
}

fn in_hindsight_if(is_hindsight: Bool) -> Str {
  if is_hindsight { " in hindsight" } else { "" }
}

view Line(forecaster: Forecaster, axis: Axis) {
  (counted, hindsight) = axis.corners(forecaster)

  <svg viewBox="0 0 100 100" preserveAspectRatio="none" aria-hidden="true">
    if not counted.is_empty() { <polyline points={counted}/> }
    if not hindsight.is_empty() { <polyline class="hindsight" points={hindsight}/> }
  </svg>

  began = "{isolated(forecaster.name)} began at {forecaster.first}%{in_hindsight_if(forecaster.begins_in_hindsight())}"

  <span
    class="start"
    class.hindsight={forecaster.begins_in_hindsight()}
    role="img"
    tabindex="0"
    aria-label={began}
    data-tip="{began} on {day_and_time(forecaster.began_at)}"
    style.left="{axis.x(forecaster.began_at)}%"
    style.bottom="{forecaster.first}%"
  ></span>
  for i, move in forecaster.moves key i {
    moved = "{isolated(move.post_author)}'s #{move.post_number} moved {isolated(move.forecaster)} from {move.from}% to {move.to}%{in_hindsight_if(move.is_hindsight)}"

    <a
      class="dot"
      class.beside={move.ends_halfway and (move.to - move.from).abs() <= dot_reach}
      class.hindsight={move.is_hindsight}
      href="#post-{move.post_number}"
      aria-label={moved}
      data-tip="{moved} on {day_and_time(move.at)}"
      style.left="{axis.x(move.at)}%"
      style.bottom="{move.to}%"
    >
      "{move.post_number}"
    </a>
  }
}

view Ticks(axis: Axis) {
  offset = locale.utc_offset(axis.start) else 0s

  for tick in axis.ticks(offset) key tick.ms() {
    is_midnight = (tick + offset).round_down(24h) == tick + offset

    // A day's name is read at its noon, since the clocks may have changed since the chart's start.
    <div class="tick" class.midnight={is_midnight} style.left="{axis.x(tick)}%">
      <span>
        if is_midnight {
          "{locale.moment_date(tick + 12h, :month_and_day)}"
        } else {
          "{locale.moment_time(tick)}"
        }
      </span>
    </div>
  }
}
