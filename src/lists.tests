import ./model
import ./posts
import ./thresholds { Thresholds }

type Action = raise_need | lower_need | keep | revert | mark_anew(seed: u64) | mark_here

test "both lists give each event the plain model's name, whatever has changed since they opened" (
  seed: u64,
  actions: [Action; 5],
) {
  post = posts.post(seed)
  var state =
    App.new(post.recording(), posts.marks_around(seed, []), Thresholds { ..post.limits, needed: 1 })

  state.knob = :needed
  for action in actions {
    match action {
      :raise_need => state.turn_knob(:up)
      :lower_need => state.turn_knob(:down)
      :keep => state.keep_thresholds()
      :revert => state.revert_thresholds()
      :mark_anew(next) => state.set_marks(posts.marks_around(next, state.baseline().events))
      :mark_here => state.add_mark(:quake)
    }

    state.show_tab(:events)
    for index, mark in model.names(state.marked.value, state.found().events) {
      expect item(state, index).0.ends_with(mark?.title() else "unmarked")
    }

    state.show_tab(:changes)
    for index, change in state.differences.value {
      events = if change is :lost(_) | :merged(_, _) {
        state.baseline().events
      } else {
        state.found().events
      }

      at = events.find(change.event()) else panic("it's one of its side's events")
      mark = model.names(state.marked.value, events)[at]
      expect item(state, index).0.ends_with(mark?.title() else "unmarked")
    }
  }
}
