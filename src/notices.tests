import ./main { run_typing }
import ./screens { home }

with main

test "each key's notice replaces the last one, and a key that means nothing brings back the hint" {
  run_as_written()
  refusal = "A mark can't end before it starts."
  hint = "←→ step  space play  ↑↓ tab  w why  1-8 +-  ? help  q quit"
  seen = run_typing("--events out.csv", ["{home}e", "x", "e", "y"])
  for index, notice in [refusal, "Wrote 4 events", refusal, hint] {
    expect seen[index].screen.lines()[23] == "7:low off 8:high off  {notice}"
  }
}

test "a pinned notice comes first, and stays when the others are replaced or withdrawn" {
  var all = Notices.new()
  all.show("One")
  all.pin("Pinned")
  all.show("Two")
  expect all.text() == "Pinned. Two"
  all.withdraw()
  expect all.text() == "Pinned"
  all.show("Three")
  all.clear()
  expect all.text() == ""
}
