import ./main { opened }
import ./sheets { Sheet, sign_at, write_marks }

with main

// Two minutes at 40 readings a second, with the times rounded to 0.01 s. `loud` of them are a
// quake.
fn write_rounded(loud: Int, first_row: Size) {
  Sheet { rate: 40, times: :seconds(2), first_row }.write_cells((_, row) => {
    "{(if 2400 <= row < 2400 + loud { 39 } else { 10 }) * sign_at(row)}"
  })

  write_marks("60,62,quake,")
}

test "with rounded times, a quake is caught whichever row the file starts at" {
  run_as_written()
  write_rounded(40, each(0, 1))
  expect opened("post.csv --marks marks.csv").explanation
    .starts_with("Caught. Event 1 at 00:01:00.85:")
}

test "with rounded times, a shorter quake has the same peak whichever row the file starts at" {
  run_as_written()
  write_rounded(32, each(0, 1))
  explanation = opened("post.csv --marks marks.csv").explanation
  expect explanation.starts_with("Missed:") and explanation.count("peak 3.32×") == 3
}
