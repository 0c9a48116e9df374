// Charts one station's recent past, up to the replay's moment.
import extra/tui { Frame, Style }
import ./app { App }
import ./averages { Averages }
import ./dots { Dots }
import ./palette
import ./station { Sample, Stretch }

// The time across the charts: `cells` characters from column `left`, each of them two dots wide.
pub data Axis { left: Int, cells: Size, from: Moment, dot: Duration } where dot > 0s

// The present is a fifth of the way from the right, which leaves room for an open window.
pub fn Axis.new(left: Int, cells: Size, now: Moment, width: Duration) -> Axis {
  dot = max(width / max(cells * 2, 1), 1us)
  Axis { left, cells, from: now.round_down(dot * 2) - dot * 2 * (cells * 4 / 5), dot }
}

fn Axis.dot_at(self, time: Moment) -> Int { (time - @from).micros().floor_div(@dot.micros()) }

pub fn Axis.cell_at(self, time: Moment) -> Int { @dot_at(time).floor_div(2) }

pub fn Axis.cell_start(self, cell: Int) -> Moment { @from + @dot * 2 * cell }

// Writes at a time, unless that's off the chart.
pub fn Axis.put(self, edit frame: Frame, time: Moment, row: Int, text: Str, style: Style) {
  cell = @cell_at(time)
  if 0 <= cell < @cells { frame.put(@left + cell, row, text, style) }
}

pub fn draw(edit frame: Frame, axis: Axis, top: Int, rows: Size, state: App, index: Size) {
  var picture = Dots.new(axis.cells, rows)
  stretches =
    state.found().filtered.stretches_during(state.readings.value, index, axis.from, state.now)
  if state.shows_motion {
    var traces = List<[Sample]>()
    for stretch in stretches {
      if state.found().limits.band.can_be_heard(stretch.first_spacing) {
        traces.push(stretch.during(axis.from, state.now))
      }
    }

    draw_motion(edit picture, axis, traces)
  } else {
    curves = stretches.map(stretch => curve(axis, stretch, state, index))
    draw_curves(edit picture, curves, state.found().limits.trigger_as_float())
  }

  // A blank would look like calm, so the times when the station couldn't hear are filled in.
  var gap_columns = List<Int>()
  for cell in max(axis.cell_at(state.readings.start), 0)..=axis.cell_at(state.now) {
    to = min(axis.cell_start(cell + 1) - 1us, state.now)
    match state.found().hearing(state.readings.value, index, axis.cell_start(cell), to) {
      :deaf(:gap) => gap_columns.push(axis.left + cell)
      :deaf(:out_of_band) => frame.put(axis.left + cell, top + rows - 1, "╳", palette.deaf)
      :deaf(:warming_up) => frame.put(axis.left + cell, top + rows - 1, "╌", palette.deaf)
      :throughout => {}
    }
  }

  // What was heard beside a short gap is drawn over its shading, but never in the bottom row.
  shade(edit frame, gap_columns, top, rows - 1)
  picture.draw(edit frame, axis.left, top)
  shade(edit frame, gap_columns, top + rows - 1, 1)
}

fn shade(edit frame: Frame, columns: [Int], top: Int, rows: Int) {
  for column in columns {
    for row in top..top + rows { frame.put(column, row, "░", palette.deaf) }
  }
}

// The averages at the highest ratio within one column of dots.
data Point { x: Int, short: F64, long: F64, is_triggered: Bool }

fn curve(axis: Axis, stretch: Stretch, state: App, index: Size) -> List<Point> {
  var peaks = List<(Int, Averages)>()
  averages.each_during(stretch, state.found().limits, axis.from, state.now, (time, sums) => {
    x = axis.dot_at(time)
    if peaks.last() is some((last_x, peak)) and last_x == x {
      if sums.ratio() > peak.ratio() { peaks[peaks.size - 1] = (x, sums) }
    } else {
      peaks.push((x, sums))
    }
  })

  peaks.map(((x, sums)) => {
    time = stretch.samples[sums.count - 1].time
    is_triggered = not state.found().triggers_during(index, time, time).is_empty()
    Point { x, short: sums.short(), long: sums.long(), is_triggered }
  })
}

// The scale is logarithmic, so the dotted trigger line keeps its distance from the long-term one.
fn draw_curves(edit picture: Dots, curves: [List<Point>], trigger: F64) {
  levels = curves
    .flat_map(points => points)
    .flat_map(point => [point.short, point.long, point.long * trigger])
    .filter(level => level > 0.0)
  low = levels.min_by(level => level) else return
  high = levels.max_by(level => level) else return
  scale = Scale { low, high, top: picture.rows * 4 - 1 }

  for points in curves {
    for point in points {
      if point.x % 4 == 0 {
        picture.set(point.x, scale.y(point.long * trigger), palette.faint)
      }
    }

    for at, point in points {
      last = points[max(at - 1, 0)]
      picture.line((last.x, scale.y(last.long)), (point.x, scale.y(point.long)), palette.long)
    }

    for at, point in points {
      last = points[max(at - 1, 0)]
      style = if point.is_triggered { palette.alarm } else { palette.short }
      picture.line((last.x, scale.y(last.short)), (point.x, scale.y(point.short)), style)
    }
  }
}

data Scale { low: F64, high: F64, top: Int }

fn Scale.y(self, level: F64) -> Int {
  ((level / @low).ln() / (@high / @low).ln() * F64(@top)).round().to_int_clamped(0, @top)
}

fn draw_motion(edit picture: Dots, axis: Axis, traces: [[Sample]]) {
  var largest = 1
  for samples in traces {
    for sample in samples { largest = max(largest, sample.motion.abs()) }
  }

  top = picture.rows * 4 - 1
  for samples in traces {
    var last: (Int, Int)? = none
    for sample in samples {
      share = (F64(sample.motion) / F64(largest) + 1.0) / 2.0
      point = (axis.dot_at(sample.time), (share * F64(top)).round().to_int_clamped(0, top))
      picture.line(last else point, point, palette.motion)
      last = point
    }
  }
}
