import ./main { opened }
import ./model
import ./posts
import ./screens { sample_app, screen_after, type_into }
import ./sheets { Sheet, quake, wave }

with main

test "the overview shows the events, the gap, and warming up in the gap's color" {
  var frame = tui.Frame.new((25, 1))
  draw(edit frame, sample_app())
  expect screen_after("").lines()[1].starts_with("╌─●──░░╌─●──●●───────────")
  warming = frame.runs()[0].filter(run => run.text.contains("╌"))
  expect warming.map(run => run.style) == [palette.deaf, palette.deaf]
}

test "the overview of untidy stations is plain just where all of them could hear throughout" (
  seed: u64,
) {
  post = posts.post(seed, has_band: each(false, true))
  var frame = tui.Frame.new((80, 1))
  draw(edit frame, App.new(post.recording(), [], post.limits))
  runs = post.logs.map(log => model.runs(log, post.limits))
  part = posts.length / 25 + 1us
  for cell, symbol in frame.text().char_list()[..25] {
    if symbol == '●' { continue }
    from = Moment.epoch() + part * cell
    to = min(from + part - 1us, Moment.epoch() + posts.length)
    is_unbroken = runs.all(own => model.run_at(own, to) is some(run) and run.began <= from)
    is_out_of_band = runs.any(own => model.run_at(own, to)?.is_out_of_band == true)
    can_all_hear = runs.all(own => model.hearing(own, from, to) is :throughout)
    expect (symbol == '─') == can_all_hear
    if can_all_hear { continue }
    expect symbol == if not is_unbroken { '░' } else if is_out_of_band { '╳' } else { '╌' }
  }
}

test "the top row shows how long a short gap leaves any station deaf" {
  run_as_written()
  (blank, options, row) = each(
    ("ABC", "--low 0.1", "╌╌╌╌╌╌╌──░╌╌╌╌╌╌─────────"),
    ("ABC", "", "╌╌╌──────░╌╌●────────────"),
    ("A", "--need 2", "╌╌╌──────░╌╌●────────────"),
  )

  Sheet {}.write_each((name, time) => {
    if blank.contains(name) and 44.0 <= time < 44.5 { none } else { quake(time) }
  })

  var state = opened("post.csv {options}")
  expect type_into(edit state, "").lines()[1] == row
}

test "the top row shows the last station's gap, though the others are warming up or out of band" {
  run_as_written()
  (from, to, options, row) = each(
    (6.0, 8.0, "", "╌░╌╌─────────────────────"),
    (50.0, 60.0, "--low 25", "╳╳╳╳╳╳╳╳╳╳░░░╳╳╳╳╳╳╳╳╳╳╳╳"),
  )

  Sheet { names: "S1,S2,S3", rate: 50 }.write_each((name, time) => {
    if name == "S3" and from <= time < to { none } else { wave(10.0, 4.0, time) }
  })

  var state = opened("post.csv {options}")
  expect type_into(edit state, "").lines()[1] == row
}

test "the top row follows a change of threshold, and keeping it or going back" {
  run_as_written()
  (keys, row) = each(
    ("", "╌╌╌─────────●────────────"),
    ("7+", "╌╌╌╌────────●────────────"),
    ("7+k", "╌╌╌╌────────●────────────"),
    ("7+r", "╌╌╌─────────●────────────"),
    ("7+k-r", "╌╌╌╌────────●────────────"),
  )

  Sheet {}.write(quake)
  var state = opened("post.csv")
  expect type_into(edit state, keys).lines()[1] == row
}

test "the top row doesn't call a recording's first reading a gap, but does a station's late start" {
  run_as_written()
  (c_from, row) = each((0.0, "╌╌╌─────────●────────────"), (30.0, "░░░░░░░╌╌───●────────────"))
  Sheet {}.write_each((name, time) => if name == "C" and time < c_from {
    none
  } else {
    quake(time)
  })

  var state = opened("post.csv")
  expect type_into(edit state, "").lines()[1] == row
}

test "the top row shows no gap past the end of a recording that's too short to fill it" {
  run_as_written()
  Sheet { rate: 1_000_000, end: 2us, times: :seconds(6) }.write_cells((_, row) => "{row}")
  var state = opened("post.csv")
  expect type_into(edit state, "").lines()[1].starts_with("░{"╌".repeat(24)}")
}
