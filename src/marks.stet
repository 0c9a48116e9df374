// The analyst's own record of what happened, and how the detector measures up to it. The detector
// never sees a mark.
import ./causes
import ./detection { Detection, Event }
import ./recording { Recording }

// A quake should be detected, and noise shouldn't.
pub type Kind = quake | noise

pub data Mark { start: Moment, end: Moment, kind: Kind, note: Text }
  where start <= end, "a mark can't end before it starts"

pub fn Mark.title(self) -> Str {
  if @note.is_empty() { @kind.name } else { @note }
}

// The detector is judged from this time until the mark's end.
pub fn Mark.judged_from(self) -> Moment { @start - causes.slack }

pub fn Mark.matches(self, event: Event) -> Bool {
  event.declared >= @judged_from() and event.start <= @end
}

pub table Verdict | word: Str | is_right: Bool {
  caught          | "caught"  | true
  missed          | "MISSED"  | false
  counted         | "COUNTED" | false
  ignored         | "ignored" | true
  unheard         | "NO DATA" | false
}

table verdict_for(kind: Kind, has_event: Bool, could_hear: Bool) -> Verdict {
  :quake | true  | _     => :caught
  :noise | true  | _     => :counted
  _      | false | false => :unheard
  :quake | false | true  => :missed
  :noise | false | true  => :ignored
}

pub fn Mark.verdict(self, readings: Recording, found: Detection) -> Verdict {
  claim (result is :caught) == (@kind is :quake and any event in found.events { @matches(event) })

  has_event = causes.event_during(found, @judged_from(), @end) is not none
  deaf = causes.deaf_count(readings, found, @judged_from(), @end)
  verdict_for(@kind, has_event, readings.stations.size - deaf >= found.limits.needed)
}
