# Notes

## Open questions
None.

## Rules that must always hold
1. An event needs the required number of different stations to trigger within the window. One station that triggers again and again is still one station.
2. When enough stations do agree, I get an event.
3. Each trigger belongs to at most one event.
4. With any band, decisions use only readings up to that moment. Later readings never make, move or take back an earlier trigger or event.
5. A station that can't hear is never treated as quiet ground: not in an average, not on the screen, and not in an explanation. That goes for one that's in a gap, out of band, settling or warming up. So the top row shows `─` only where every station could hear throughout.
6. When I change a threshold, no event comes or goes without being listed.
7. My marks aren't lost, and my readings are never written to.
8. A reading that I've named as filler gives exactly the answers that a blank cell would.
9. Each average covers the time that I chose, by the readings' own times, and never reaches into a gap.
10. Nothing from before a gap affects the filtered motion after it.
11. Earlier bands leave no trace. With both cuts off, every answer is the same, and about as fast, whichever bands I tried first.
12. The events file has exactly the events that were listed when I pressed `x`. Nothing is written to it until I do.
13. If writing the events fails or is interrupted, the file is as it was or complete, never half written.
14. `x` never replaces a file that has anything in it, unless it's a file of events. Nor does it write to my readings or my marks file, by any name or link, even if the marks file hasn't been made yet.
15. Whenever a quake mark is caught, at least one event that it matches is written as a quake.

## Other rules
These are the ones that neither SPEC.md nor README.md gives.

### Readings and gaps
- Each column is a different station, so give one channel for each.
- Times are shown in UTC, and one with no zone is taken as UTC.
- Readings are rounded to nine decimal places. One that isn't a number within ±4,300,000,000 is refused, with its line.
- Blanks and named filler don't count as readings when a station is judged too small. Zeros do, and aren't too small.
- A station's readings must be in order of time. They have a gap if they're over a second apart, if their spacing leaves 2/3 to 3/2 of what it was at the start of the stretch, or if they're recognized as filler, with or without `--fill`. The gap begins when a reading is overdue, or as soon as one arrives that's too early or is recognized. The first reading after it only sets the resting level.
- A fill value is compared with a reading as it's written, before rounding, so `--fill 0` takes `0.0` but not `3e-10`. It applies to the made-up readings too.
- Motion is a reading's signed distance from a resting level that follows the last second or so, by the readings' own times. It goes through each cut that's on, and shaking is the size of what comes out. Gaps and filler are judged from the readings as recorded.

### The band
- `+` and `-` take a cut to the next of 0.5, 1, 2, 3, 5, 8, 10, 15 and 20 Hz. Off is the bottom step for low and the top one for high. A step that wouldn't leave low below high changes nothing.
- Each cut's filter is bilinear, with its corner exact, and runs forward only. It's in true hertz, by the mean of the latest 240 spacings since the gap.
- The filter starts from rest at the first reading and after every gap. Its settling is shown as warming up, and `v` shows the motion of that time.
- Filtered motion has nine decimal places and is within ±8,600,000,000, like any other. Shaking that doesn't fit in one reading is carried to the next, so the averages don't lose it.
- A station that's OUT OF BAND shows no motion, has `╳` in its chart, and counts among those that couldn't hear. A trigger or a gap comes first in its explanation.
- With uneven times, low can be at least half of the true rate but not of the first spacing's. The station then listens, and its low cut goes by the first spacing, so it's lower than it says.
- The high cut passes everything where it's at least half of the rate, by the first spacing or by the latest ones. The settling time stays the same.

### Triggers and events
- A reading covers the time since the one before it, and enters no average if it covers any of the settling. The short-term average is the plain mean of the latest readings, and the long-term one of those just before them. It keeps moving during a trigger.
- With uneven times, the time that a station shows to go in its warm-up is an estimate.
- A trigger that runs into a gap still counts, and is reported as cut off.
- Stations agree by when their triggers begin. The window opens at the earliest free trigger and includes its far edge, and later triggers join the event until it closes.
- An event lasts until its last trigger ends or the next event starts.

### Changes
- Changes are measured from the thresholds at the start, or those last kept with `k`. Thresholds aren't saved.
- An old and a new event coincide unless one starts over 2 s after the other was declared. Of the events that overlap one, the nearest is one that coincides, if any does, and then the one with the closest start. An event took in a trigger if it has one at the same station that's on when that one began, or begins at most 2 s later.
- Two events that are each other's nearest are the same event if they coincide, and otherwise one is lost and the other gained. Any other is split from, or merged into, its nearest if they coincide, or if that took in one of its triggers. Otherwise, or if nothing on the other side overlaps it, it's gained or lost.

### Marks and names
- A mark matches an event if any of the time from that event's first trigger to its declaration is in the mark or the 2 s before it.
- Events are named in order, in both lists and in the events file. Of the marks that match one, those that named an earlier event are set aside, unless all of them did. README.md says which of the rest is preferred, and a tie goes to the one that's listed first.
- In the list of changes, a lost or merged event has the name that it has among the old events, and a gained or split one among the new.
- Two marks that are the same in every way count as two in naming events, but are moved or deleted as one.
- If the marks file is removed, emptied or cut off in its header during a run, the next save loses none of the marks.
- A marks file with a column other than README.md's four is refused, since saving would drop it. So is one that's also given as readings.

### Explanations
- A mark is explained by the first event that it matches, even if it names a later one.
- A gained or lost event is explained up to its own end, so its peaks can differ from those of a mark on it.
- A mark with no event is NO DATA, and not missed or ignored, if fewer stations than needed heard it and the 2 s before it. A station heard if it could hear all of the time that's explained. If fewer than needed began a trigger in that time, those that did also count as having heard, whatever gaps they had. The number that "couldn't hear" goes by the same rule, in the list of changes too.
- An earlier event is given as the reason for no event only if it took all of the triggers, or they'd otherwise have been enough.
- Weak, slow or masked shaking is put down to the band if the station's peak over the same time, with both cuts off, is above the trigger. Both peaks leave out any time in which an earlier trigger was still on.

### The screen
- The stations and the window show only what was known at the replay's moment. The top row, the lists and the explanations cover the whole recording.
- A cell of the top row shows the first that applies of `●` for an event, `░` for a gap, `╳` for a station that's out of band, and `╌`, in a gap's color, for one that's settling or warming up at any time in it. There, a gap ends at the first reading after it, though that only sets the resting level.
- A gap is shaded in at least the bottom row of a station's chart, however short it is.
- Thresholds that don't fit in one row share the next with a shorter hint of the keys, or with a notice.
- The notice from `x` stays until the next key. If the marks can't be saved meanwhile, that notice follows it.

### The events file, and exiting
- Names and notes go into the events file unaltered, even a station's name that has a `;`.
- For rule 14, the path is judged at each press, and the refusal of the readings or the marks comes before any other. A file of events has exactly the header as its first line, after at most one byte-order mark, and then LF, CRLF or nothing. One with only a byte-order mark or a blank line isn't empty. A folder or a named pipe is refused without being read, a device that stores nothing, such as /dev/null, is written to, and a disk is judged like a file.
- The program exits with 2 for a bad option or file, 1 if there's no terminal or the marks can't be saved, and 130 after Ctrl-C. Events that can't be written don't change that.
