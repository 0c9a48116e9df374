# Reviews

## 2027-01-07, at ac6e57d
Two small bugs. None was found in the detector, or in the rows of the events file.

Below, stations A, B and C have the same readings, 100 a second from 0 s up to 120 s, with the default thresholds. W(a, f) means a·sin(2πft). The readings are W(10, 4), but W(100, 4) from 60 s up to 63 s.

### Bugs, worst first
**1. The top row shows settling stations as quiet ground.**
- Input: blank all three stations from 44 s up to 44.5 s, and run with `--low 0.1`. They settle until 64.5 s, and warm up until 75.5 s, so none can hear the quake.
- Right: that time doesn't look calm. Rule 12 says that a station that's settling is never treated as quiet ground, and NOTES.md that settling is shown as warming up. The charts draw it as `╌`, and the top row marks both gaps and time that's out of band.
- Seen: the top row is `─────────░───────────────`, above "The detector found no events." The quake's cell is `─`, just like the one at 100 s, where all three are listening to calm ground. It's the only view of the whole recording, so it says that half a second was missed, when 31 s were. A test in src/view.tests expects the `─`.

**2. `x` can't write the events if the marks come from a pipe.**
- Input: `tmp/main post.csv --marks <(cat marks.csv) --events out.csv` in bash, and then `x`.
- Right: out.csv is written. It can be, and it's neither the readings nor the marks. The marks load, and readings from such a pipe don't stop `x`.
- Seen: "Events not written: /dev/fd/63: access is denied", and no out.csv.

### For the owner to decide
These follow NOTES.md or a ticket, but could hurt. Each was seen.
- **A marked quake can go into the bulletin as noise.** Add a station D, a truck of W(150, 25) at A alone from 56 s up to 57 s, a noise mark there, and a quake mark from 60 to 63. The list says that the quake was caught, but the only row is `1,56.23,60.29,63.56,A;B;C;D,noise,truck`, since the mark that starts first names the event. In the same way, if you press `m` on each of the made-up twins, with a new marks file, both rows get the first one's note.
- **The events file doesn't say that an event was cut off.** With all stations blank from 61 s up to 80 s, or a recording that stops at 61 s, the row is `1,60.29,60.29,61.005001,…`, as if the ground had calmed then. The screen's explanation has words for this ("readings stop after"), but the file has none.
- **"The detector found no events." is all that's said when no station could ever hear.** With one blank row every 10 s, none finishes warming up, and `x` says "Wrote 0 events". Only a mark gets NO DATA.
- **A marks file that's cut short below its header loses marks, with no notice.** With two marks loaded, cut the file to `start,end,kind,note` and `60,63,quake,fe`, and add a mark. The second mark goes from the screen and the file, and the first one's note becomes `fe`.
- **`x` replaces readings that this run didn't load.** `tmp/main --events d*.csv`, with the path forgotten, takes the first file as PATH, and `x` writes over it.
- **A wide window is slow when too few stations ever agree.** A day of noise at six stations, one of them blank, with `--trigger 1.1 --release 1.1 --need 6`, takes 19 s to open with `--window 10m`, and 122 s with `--window 1h`. An ordinary day takes 4 s.

### What was tried
All of it was on the built program, in a terminal.
- 120 drawn posts against a separate model, with mixed rates, offsets, gaps, bands and each station in two files. All 1,106 rows of the events files matched to the microsecond.
- An hour of noise with cuts at and near half of the rate, with even, rounded and jittered times. A high cut never triggered falsely. A low one did, as README.md warns.
- `x` in a burst of other keys, in each dialog and while playing, and to links, a folder, a pipe, the readings and a marks file that's yet to be made.
- Odd numbers, times and options. Marks files with a byte-order mark, repeated columns, stray quotes and control characters. Signals and a closed terminal just after an edit.
- 24,000 random keys at sizes from 1 by 1 up, on extreme readings and dates, with no panic.
- A day of six stations, whole and with a fifth of its cells blank, and with 50,000 marks. The whole day's times and memory are about as README.md says.

## 2027-01-07, a second review, at 7a97b38
Two more bugs, of which the second is small. This one looked at the list of changes, the explanations, the loader and the editing of marks. The code is as it was at the review above, so its bugs stand.

The readings and W(a, f) are as above, unless a case says otherwise.

### Bugs, worst first
**1. A quake that's lost is listed as merged into an event that has nothing of it.**
- Input: six stations, A to F, each with W(10, 8) + W(10, 1) throughout. A, B and C add W(100, 1) from 54 s up to 62 s. D, E and F add W(100, 8) from 60 s up to 63 s. A quake mark runs from 54 to 57. There are two events, `A;B;C` at 54.32 s and `D;E;F` at 60.33 s. Press `7`, and `+` five times, for a low of 5 Hz.
- Right: the first quake is lost, with "peak 1.08×, but 8.41× without the band" for A, B and C. None of them triggers any more, and the one event that's left is still just `D;E;F`, now at 60.27 s. The mark says "Missed: no station triggered." Without the second quake, the same keys do list it as lost.
- Seen: "1 merged", and "this is merged into the event at 00:01:00.27", with no line for any station, even under `w`. So she's told that the quake is still caught, as part of another, when the band has thrown it away. From `--low 5` back to off, it's "split off the event that began at 00:01:00.27", six seconds after it.
- It also happened on 8 of 8 drawn posts like this, with noise, swell and staggered arrivals, and to a truck that a high cut removes. NOTES.md's line "Any other that overlaps is split from, or merged into, its nearest" permits it, and so the claims do too. I count it because SPEC.md tells lost from merged, and the answer is false.

**2. A missing reading can be bridged, depending on which row the file starts at.**
- Input: 30 readings a second, with times rounded to 0.00, 0.03, 0.07, 0.10 and so on. All three cells are blank at 55.00 s, and a quake mark runs from 60 to 63. Run it, and then delete the first row and run it again.
- Right: a gap at 55 s and NO DATA, both times. README.md says "No dropout is bridged, so each missing reading costs a whole warm-up", and an earlier ticket called it a fault for a verdict to depend on the first row.
- Seen: with the first row, there's a gap and the mark is NO DATA. Without it, the charts and the top row show no gap, and the quake is caught at 60.30 s. NOTES.md's rule for spacings permits this, so it and README.md disagree.

### For the owner to decide
Each was seen.
- **A marked quake can go from caught to MISSED under "no events changed".** Add a station D, a truck of W(150, 25) at A and B from 56 s up to 57 s, and a quake mark from 60 to 63. Press `6` and `-`. The event is now declared by the truck at 56.23 s, and no longer by the quake at 60.29 s, and its row in the events file loses the quake's kind and note. The list says "the events are the same", since they coincide by NOTES.md.
- **Too little data can be blamed when a weak station was the reason.** Blank A and B from 62 s up to 62.5 s, and give C W(33, 4) for the quake, which is marked from 60 to 63. It's NO DATA: "only 2 of the 3 stations needed triggered, and 2 couldn't hear". Those are the same two, and no station's line names a gap. C peaked at 3.29×, and a trigger of 3.2× catches the quake.
- **Lists and dialogs show no dates.** With one marks file for several days, yesterday's mark at 06:00:30 is listed just like today's. The replay opens with yesterday's selected, as NO DATA. `d` asks only about "06:00:30.00 quake", and `e` stretches it over a whole day and saves it, with no undo.
- **An offset gets tiny readings past the refusal.** Readings of 5e-8 ±6e-10, but ±14e-10 in the quake, with `--trigger 2`, give MISSED and "peak 1.00×", with no warning. Without the offset they're refused.
- **A column of row numbers is taken for the time.** pandas writes the header `,time,A,B,C` by default. That loads with no warning, as one reading a second, and the quake is at 01:40:01.
- **Readings can't be piped in.** `cat post.csv | tmp/main /dev/stdin`, in a terminal, exits with 1 and "can't use the terminal: the path or the operation is invalid". `<(cat post.csv)` works.

### What was tried
All of it was on the built program, in a terminal. Nothing else went wrong.
- README.md's first look, and changes to events that overlap or follow each other closely.
- Readings with a byte-order mark, quoted headers, each kind of line ending, blank and cut lines, Latin-1, huge exponents, and control characters and wide letters in names.
- Marks edited by bursts of keys and by pasting, from two runs at once, through a link and a dangling one, from a pipe, in a missing folder, and in a file that's spoiled and then mended during the run. Marks of no length, outside the recording and on a leap second. Ctrl-Z in a dialog.
- 300 stations, 1,000 readings a second, an hour's long-term average and an hour's window, where no key took a second. Saving one more among 50,000 marks took 3.6 s.
