// The state of the replay, and what the analyst can do to it. It knows nothing about the screen.
import ./bands { Band }
import ./changes { Change }
import ./detection { Detection }
import ./filtered { Filtered }
import ./marks { Kind, Mark }
import ./naming { Named }
import ./notices { Notices }
import ./overview { Cell }
import ./recording { Recording }
import ./report { Subject }
import ./thresholds { Direction, Knob, Thresholds }

// How much time the charts cover.
const zooms = [10s, 30s, 2m, 10m]

// At any zoom, playing takes this long to cross the charts.
const crossing_time = 10s

// A new mark reaches this far to each side of the replay's moment.
const mark_reach = 5s

pub type Dialog = new_mark(Kind) | delete_mark(Mark) | details | help

pub table Tab | title: Str {
  marks       | "Marks"
  events      | "Events"
  changes     | "Changes"
}

// The state is copied for every key, so anything large is Frozen.
pub type App {
  pub readonly readings: Frozen<Recording>,
  // The events with the present thresholds, and with those that changes are measured from.
  pub readonly current: Named,
  kept: Named,
  pub readonly differences: Frozen<List<Change>>,
  // The top row. It's kept, since working it out asks every station about every cell.
  pub readonly overview: List<Cell>,
  // In order of their starts.
  pub readonly marked: Frozen<List<Mark>>,
  pub readonly now: Moment,
  pub readonly is_playing: Bool = false,
  zoom: Size = 1,
  pub shows_motion: Bool = false,
  pub first_station: Size = 0,
  pub knob: Knob = :trigger,
  pub readonly tab: Tab,
  pub readonly selected: Size = 0,
  // The explanation of what's selected. It's kept, since it can take hours of readings to work out.
  pub readonly explanation: Text = "",
  explained: Subject? = none,
  pub dialog: Dialog? = none,
  pub draft_note: Text = "",
  pub notices: Notices = Notices.new(),
}
  claim @readings.start <= @now <= @readings.end
  // What's shown was detected from these readings.
  claim @current.detection.is_from(@readings.value) and @kept.detection.is_from(@readings.value)
  // The list of changes is never out of date.
  claim @differences.value == changes.between(@kept.detection.events, @current.detection.events)
  // Nor is the top row.
  claim @overview == overview.of(@readings.value, @current.detection.value)
  // Nor are the events' names.
  claim naming.are_in_order(@marked.value)
  claim @current.names.value == naming.of_events(@current.detection.events, @marked.value)
  claim @kept.names.value == naming.of_events(@kept.detection.events, @marked.value)
  // Nor is the explanation.
  claim if @explained is some(subject) {
    @explanation
      == report.about(subject, @readings.value, @kept.detection.value, @current.detection.value)
  }

  claim every pub method {
    if old (@explained
        == item_at(@tab, @selected, @marked.value, @current.detection.value, @differences.value)) {
      @explained
        == item_at(@tab, @selected, @marked.value, @current.detection.value, @differences.value)
    }
  }

// What the detector finds with the present thresholds.
pub fn App.found(self) -> read Detection { @current.detection.value }

// What it found with the thresholds that changes are measured from.
pub fn App.baseline(self) -> read Detection { @kept.detection.value }

// The replay opens on the first mark that the detector got wrong.
pub fn App.new(take readings: Recording, marked: [Mark], limits: Thresholds) -> App {
  claim result.found().limits == limits and result.baseline().limits == limits
  claim is_permutation(result.marked.value, marked)
  claim result.explained == item_at(
    result.tab,
    result.selected,
    result.marked.value,
    result.found(),
    result.differences.value,
  )

  found = Frozen.of(Detection.new(readings, limits))
  differences = Frozen.of(changes.between(found.events, found.events))
  sorted = marked.sorted_by(mark => mark.start)
  named = Named.new(found, sorted)
  first_wrong = sorted.find_where(mark => not mark.verdict(readings, found.value).is_right)
  var state = App {
    now: readings.start,
    overview: overview.of(readings, found.value),
    readings: Frozen.of(readings),
    current: named,
    kept: named,
    differences,
    marked: Frozen.of(sorted),
    tab: if marked.is_empty() { :events } else { :marks },
  }

  state.choose(state.tab, first_wrong else 0)
  state.select(state.selected)
  state
}

// Pauses at this time, or at the nearest end of the recording.
pub fn App.go_to(edit self, time: Moment) {
  @now = min(max(time, @readings.start), @readings.end)
  @is_playing = false
}

pub fn App.step(edit self, by: Duration) { @go_to(@now + by) }

pub fn App.go_to_next_trigger(edit self) {
  if @found().triggers.get(@found().begun_by(@now)) is some(next) { @go_to(next.start) }
}

pub fn App.go_to_previous_trigger(edit self) {
  earlier = @found().begun_by(@now - 1us)
  if @found().triggers.get(earlier - 1) is some(previous) { @go_to(previous.start) }
}

pub fn App.chart_width(self) -> Duration { zooms[@zoom] }

pub fn App.zoom_by(edit self, steps: Int) { @zoom = (@zoom + steps).clamp(0, zooms.size - 1) }

pub fn App.speed(self) -> Int { @chart_width() / crossing_time }

pub fn App.play_or_pause(edit self) {
  if @now == @readings.end { @now = @readings.start }
  @is_playing = not @is_playing
}

pub fn App.play_for(edit self, elapsed: Duration) {
  @step(elapsed * @speed())
  @is_playing = @now < @readings.end
}

pub fn App.turn_knob(edit self, direction: Direction) {
  // The changes go on being measured from the same events, so none drops off the list unseen.
  claim identical(@kept, old @kept)
  claim match (old @current).detection.limits.turned(old @knob, direction) {
    some(turned) if turned.needed <= @readings.stations.size => @found().limits == turned
    else => identical(@current, old @current)
  }

  limits = @found().limits.turned(@knob, direction) else {
    var notice = "That's as far as it goes."
    if @knob is :trigger | :release and @found().limits.trigger == @found().limits.release {
      notice.add(" The release can't be above the trigger.")
    }

    @notices.show(notice)
    return
  }

  if limits.needed > @readings.stations.size {
    @notices.show("There are no more stations.")
    return
  }

  @tab = :changes
  found = Detection.of(@readings.value, @filtered_through(limits.band), limits)
  @compare(@kept, Named.new(Frozen.of(found), @marked.value))
}

// Filtering takes seconds and as much memory as the readings, so a band that's in use is shared.
fn App.filtered_through(self, band: Band) -> Filtered {
  claim result.band == band and result.is_from(@readings.value)

  if band == @found().filtered.band { return @found().filtered }
  if band == @baseline().filtered.band { return @baseline().filtered }
  Filtered.new(@readings.value, band)
}

pub fn App.keep_thresholds(edit self) { @compare(@current, @current) }

pub fn App.revert_thresholds(edit self) { @compare(@kept, @kept) }

fn App.compare(edit self, take kept: Named, take current: Named) {
  proved require kept.detection.is_from(@readings.value)
    and current.detection.is_from(@readings.value)
  proved require kept.names.value == naming.of_events(kept.detection.events, @marked.value)
  proved require current.names.value == naming.of_events(current.detection.events, @marked.value)

  @differences = Frozen.of(changes.between(kept.detection.events, current.detection.events))
  @overview = overview.of(@readings.value, current.detection.value)
  (@kept, @current, @explained) = (kept, current, none)
  @show_tab(@tab)
}

pub fn App.count(self, tab: Tab) -> Size {
  match tab {
    :marks => @marked.value.size
    :events => @found().events.size
    :changes => @differences.value.size
  }
}

// An event that came or went has the name that it has among the events of its own side.
pub fn App.name_of(self, change: Change) -> Mark? {
  match change {
    :lost(event) | :merged(event, _) => @kept.name_of(event)
    :gained(event) | :split(event, _) => @current.name_of(event)
  }
}

// The moment at which the replay best shows an item of the current list.
fn App.time_of(self, index: Size) -> Moment {
  match @tab {
    :marks => @marked.value[index].end
    :events => @found().events[index].declared
    :changes => @differences.value[index].event().declared
  }
}

// Selects the item that's nearest to the replay's moment, and leaves the replay where it is.
pub fn App.show_tab(edit self, tab: Tab) {
  @tab = tab
  distances = List.filled_by(@count(tab), index => (@time_of(index) - @now).abs())
  @choose(tab, distances.find_min_by(distance => distance) else 0)
}

pub fn App.next_tab(edit self) { @show_tab(Tab.all[(Int(@tab) + 1) % Tab.all.size]) }

pub fn App.select(edit self, index: Size) {
  if index >= @count(@tab) { return }
  @choose(@tab, index)
  @go_to(@time_of(index))
}

fn item_at(tab: Tab, index: Size, marked: [Mark], found: Detection, changed: [Change]) -> Subject {
  match tab {
    :marks => if marked.get(index) is some(mark) { :mark(mark) } else { :no_marks }
    :events => if found.events.is_empty() { :no_events } else { :event(index) }
    :changes => if changed.get(index) is some(change) { :change(change) } else { :no_changes }
  }
}

// Selects an item, and explains it unless it's the one that already was.
fn App.choose(edit self, tab: Tab, index: Size) {
  (@tab, @selected) = (tab, index)
  subject = item_at(@tab, @selected, @marked.value, @found(), @differences.value)
  if @explained == subject { return }
  @explanation = report.about(subject, @readings.value, @baseline(), @found())
  @explained = subject
}

pub fn App.open(edit self, dialog: Dialog) {
  (@dialog, @draft_note, @is_playing) = (dialog, "", false)
}

pub fn App.add_mark(edit self, kind: Kind) {
  claim every mark in (old @marked).value { @marked.value.has(mark) }
  claim any mark in @marked.value { mark.kind == kind and mark.start <= @now <= mark.end }

  (start, end) = (max(@now - mark_reach, @readings.start), min(@now + mark_reach, @readings.end))
  @put_mark(@marked.value, Mark { start, end, kind, note: @draft_note.trim() })
  @dialog = none
}

// The selected mark. If there's none, it tells the analyst.
fn App.mark_to_edit(edit self) -> Mark? {
  if @tab is :marks and @marked.value.get(@selected) is some(mark) { return mark }
  @notices.show("Choose a mark in the list of marks first.")
  none
}

pub type Edge = start | end

// Moves one edge of the selected mark to the replay's moment.
pub fn App.move_mark(edit self, edge: Edge) {
  // Only the selected mark changes, and it keeps its kind, its note and its other edge.
  claim every mark in (old @marked).value {
    @marked.value.has(mark)
      or ((old @marked).value.get(old @selected) == mark and any moved in @marked.value {
        moved.kind == mark.kind
          and moved.note == mark.note
          and (moved.start, moved.end)
            == if edge is :start { (@now, mark.end) } else { (mark.start, @now) }
      })
  }

  mark = @mark_to_edit() else return
  (start, end) = if edge is :start { (@now, mark.end) } else { (mark.start, @now) }
  if start > end {
    @notices.show("A mark can't end before it starts.")
    return
  }

  @put_mark(@marked.value.filter(other => other != mark), Mark { ..mark, start, end })
}

pub fn App.ask_to_delete_mark(edit self) {
  if @mark_to_edit() is some(mark) { @open(:delete_mark(mark)) }
}

pub fn App.delete_mark(edit self, mark: Mark) {
  claim every other: Mark {
    @marked.value.has(other) == ((old @marked).value.has(other) and other != mark)
  }

  @set_marks(@marked.value.filter(other => other != mark))
  @dialog = none
}

// Makes `mark` and `others` the marks, and selects `mark`.
fn App.put_mark(edit self, take others: List<Mark>, mark: Mark) {
  others.push_unique(mark)
  @set_marks(others)
  @choose(:marks, @marked.value.find(mark) else panic("it was just added"))
}

// The selection stays on its mark if that's still there.
pub fn App.set_marks(edit self, marked: [Mark]) {
  claim is_permutation(@marked.value, marked)

  chosen = @marked.value.get(@selected)
  @marked = Frozen.of(marked.sorted_by(mark => mark.start))
  @current = Named.new(@current.detection, @marked.value)
  @kept = Named.new(@kept.detection, @marked.value)
  if @tab is not :marks { return }
  if chosen is some(mark) and @marked.value.find(mark) is some(index) {
    @choose(:marks, index)
  } else {
    @show_tab(:marks)
  }
}
