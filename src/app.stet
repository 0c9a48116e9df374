// The state of the replay, and what the analyst can do to it. It knows nothing about the screen.
import ./detection { Detection }
import ./recording { Recording }
import ./thresholds { Thresholds }

// How much time the charts cover.
const zooms = [10s, 30s, 2m, 10m]

// At any zoom, playing takes this long to cross the charts.
const crossing_time = 10s

// The state is copied for every key, so anything large is Frozen.
pub type App {
  pub readonly readings: Frozen<Recording>,
  pub readonly found: Frozen<Detection>,
  pub readonly now: Moment,
  pub readonly is_playing: Bool = false,
  zoom: Size = 1,
  pub shows_motion: Bool = false,
  pub first_station: Size = 0,
}
  claim @readings.start <= @now <= @readings.end

pub fn App.new(take readings: Recording, limits: Thresholds) -> App {
  found = Detection.new(readings, limits)
  App { now: readings.start, readings: Frozen.of(readings), found: Frozen.of(found) }
}

// Pauses at this time, or at the nearest end of the recording.
pub fn App.go_to(edit self, time: Moment) {
  @now = min(max(time, @readings.start), @readings.end)
  @is_playing = false
}

pub fn App.step(edit self, by: Duration) { @go_to(@now + by) }

pub fn App.go_to_next_trigger(edit self) {
  if @found.triggers.get(@found.grouping.count_at(@now)) is some(next) { @go_to(next.start) }
}

pub fn App.go_to_previous_trigger(edit self) {
  earlier = @found.grouping.count_at(@now - 1us)
  if @found.triggers.get(earlier - 1) is some(previous) { @go_to(previous.start) }
}

pub fn App.chart_width(self) -> Duration { zooms[@zoom] }

pub fn App.zoom_by(edit self, steps: Int) { @zoom = (@zoom + steps).clamp(0, zooms.size - 1) }

pub fn App.speed(self) -> Int { @chart_width() / crossing_time }

pub fn App.play_or_pause(edit self) {
  if @now == @readings.end { @now = @readings.start }
  @is_playing = not @is_playing
}

pub fn App.play_for(edit self, elapsed: Duration) {
  @step(elapsed * @speed())
  @is_playing = @now < @readings.end
}
