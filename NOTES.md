# Notes

## Open questions
- **How long a dropout may be bridged?** The spec says a gap is never quiet ground, so none is. Even one missing reading makes a station fill both averages again before it can trigger.
- **Is a run of one repeated value a gap?** Some recorders fill gaps with zeros or the last value. Such a run counts as a gap once it has lasted a second and ten readings. That can't be known sooner without looking ahead, so its start is taken as real, and a jump to the fill value can trigger a station.

## Rules that must always hold
1. An event needs the required number of different stations to trigger within the window. One station that triggers again and again is still one station.
2. When enough stations do agree, I get an event.
3. Each trigger belongs to at most one event.
4. Decisions use only readings up to that moment. Later readings never make, move or take back an earlier trigger or event.
5. A gap in the recording is never treated as quiet ground: not in an average, not on the screen, and not in an explanation.
6. When I change a threshold, no event comes or goes without being listed.
7. My marks aren't lost, and my readings are never written to.
