import ./marks { Mark }
import ./model
import ./posts
import ./scenes { at, quick, scene }

const header = "event,start,declared,end,stations,kind,note\n"

fn one_event(marked: [Mark]) -> App {
  App.new(scene([".....4.....", "......4...."]), marked, quick)
}

test "with no events there's only the header" {
  expect format(App.new(scene(["......", "......"]), [], quick)) == header
}

test "an event has the kind and note of the first mark that matches it" {
  earlier = Mark { start: at(1.0), end: at(2.0), kind: :quake, note: "earlier" }
  bus = Mark { start: at(4.0), end: at(9.0), kind: :noise, note: "bus" }
  felt = Mark { start: at(5.0), end: at(6.0), kind: :quake, note: "felt" }
  expect format(one_event([felt, bus, earlier])) == "{header}1,5,6,7.2,S0;S1,noise,bus\n"
  expect format(one_event([earlier])) == "{header}1,5,6,7.2,S0;S1,,\n"
}

test "any note reads back as it was" (note: Text) {
  state = one_event([Mark { start: at(5.0), end: at(6.0), kind: :quake, note }])
  var rows = csv.named_reader(format(state), ',')
  expect rows.next() and rows.get("note") == note
  expect not rows.next()
}

test "untidy stations have the plain model's events, and its stations in each" (seed: u64) {
  post = posts.post(seed)
  (readings, triggers) = (post.recording(), model.triggers(post))
  var rows = csv.named_reader(format(App.new(readings, [], post.limits)), ',')
  for index, event in model.events(triggers, post.limits) {
    var firsts = List<(Moment, Size)>()
    for station in 0..readings.stations.size {
      starts = triggers.filter(it => it.station == station).map(it => it.start)
      inside = starts.filter(start => event.start <= start <= event.start + post.limits.window)
      if inside.min() is some(first) { firsts.push((first, station)) }
    }

    expect rows.next() and rows.get("event") == "{index + 1}"
    for (column, time) in [
      ("start", event.start),
      ("declared", event.declared),
      ("end", event.end),
    ] {
      expect times.parse(rows.get(column) else "") == time
    }

    names = firsts.sorted().map(((_, station)) => readings.stations[station].name)
    expect rows.get("stations") == names.join(";")
  }

  expect not rows.next()
}
