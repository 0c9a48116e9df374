# Reviews

## 2027-01-07, at ac6e57d
Two small bugs. None was found in the detector, or in the rows of the events file.

Below, stations A, B and C have the same readings, 100 a second from 0 s up to 120 s, with the default thresholds. W(a, f) means a·sin(2πft). The readings are W(10, 4), but W(100, 4) from 60 s up to 63 s.

### Bugs, worst first
**1. The top row shows settling stations as quiet ground.**
- Input: blank all three stations from 44 s up to 44.5 s, and run with `--low 0.1`. They settle until 64.5 s, and warm up until 75.5 s, so none can hear the quake.
- Right: that time doesn't look calm. Rule 12 says that a station that's settling is never treated as quiet ground, and NOTES.md that settling is shown as warming up. The charts draw it as `╌`, and the top row marks both gaps and time that's out of band.
- Seen: the top row is `─────────░───────────────`, above "The detector found no events." The quake's cell is `─`, just like the one at 100 s, where all three are listening to calm ground. It's the only view of the whole recording, so it says that half a second was missed, when 31 s were. A test in src/view.tests expects the `─`.

**2. `x` can't write the events if the marks come from a pipe.**
- Input: `tmp/main post.csv --marks <(cat marks.csv) --events out.csv` in bash, and then `x`.
- Right: out.csv is written. It can be, and it's neither the readings nor the marks. The marks load, and readings from such a pipe don't stop `x`.
- Seen: "Events not written: /dev/fd/63: access is denied", and no out.csv.

### For the owner to decide
These follow NOTES.md or a ticket, but could hurt. Each was seen.
- **A marked quake can go into the bulletin as noise.** Add a station D, a truck of W(150, 25) at A alone from 56 s up to 57 s, a noise mark there, and a quake mark from 60 to 63. The list says that the quake was caught, but the only row is `1,56.23,60.29,63.56,A;B;C;D,noise,truck`, since the mark that starts first names the event. In the same way, if you press `m` on each of the made-up twins, with a new marks file, both rows get the first one's note.
- **The events file doesn't say that an event was cut off.** With all stations blank from 61 s up to 80 s, or a recording that stops at 61 s, the row is `1,60.29,60.29,61.005001,…`, as if the ground had calmed then. The screen's explanation has words for this ("readings stop after"), but the file has none.
- **"The detector found no events." is all that's said when no station could ever hear.** With one blank row every 10 s, none finishes warming up, and `x` says "Wrote 0 events". Only a mark gets NO DATA.
- **A marks file that's cut short below its header loses marks, with no notice.** With two marks loaded, cut the file to `start,end,kind,note` and `60,63,quake,fe`, and add a mark. The second mark goes from the screen and the file, and the first one's note becomes `fe`.
- **`x` replaces readings that this run didn't load.** `tmp/main --events d*.csv`, with the path forgotten, takes the first file as PATH, and `x` writes over it.
- **A wide window is slow when too few stations ever agree.** A day of noise at six stations, one of them blank, with `--trigger 1.1 --release 1.1 --need 6`, takes 19 s to open with `--window 10m`, and 122 s with `--window 1h`. An ordinary day takes 4 s.

### What was tried
All of it was on the built program, in a terminal.
- 120 drawn posts against a separate model, with mixed rates, offsets, gaps, bands and each station in two files. All 1,106 rows of the events files matched to the microsecond.
- An hour of noise with cuts at and near half of the rate, with even, rounded and jittered times. A high cut never triggered falsely. A low one did, as README.md warns.
- `x` in a burst of other keys, in each dialog and while playing, and to links, a folder, a pipe, the readings and a marks file that's yet to be made.
- Odd numbers, times and options. Marks files with a byte-order mark, repeated columns, stray quotes and control characters. Signals and a closed terminal just after an edit.
- 24,000 random keys at sizes from 1 by 1 up, on extreme readings and dates, with no panic.
- A day of six stations, whole and with a fifth of its cells blank, and with 50,000 marks. The whole day's times and memory are about as README.md says.
