import ./fixtures { AnyRecord }

test "a share is only shown as 0% or 100% if it's exactly that" {
  expect [0, 4, 9, 10, 50_000, 99_990, 99_991, 99_996, 100_000].map(wins => percent(wins, 100_000))
    == ["0.00%", "<0.01%", "<0.01%", "0.01%", "50.00%", "99.99%", ">99.99%", ">99.99%", "100.00%"]
  expect margin_text(Share.of(0, 100_000_000)) == "±0.01%"
}

test "a share of 36ths of a game is written as the same share of whole games is" (
  drawn: AnyRecord,
) {
  expect share_text(Share.of(drawn.wins, drawn.games)) == percent(drawn.wins, drawn.games)
}

test "luck has a sign unless there's exactly none" {
  expect [-50_000, -10, -9, 0, 1, 15, 25].map(part => signed_percent(part, 100_000))
    == ["-50.00%", "-0.01%", "-<0.01%", "0.00%", "+<0.01%", "+0.02%", "+0.02%"]
}

test "runs of three or more places are shortened" {
  expect places_text([]) == ""
  expect places_text([1, 2, 4, 5, 6, 7, 9, 11, 12, 13]) == "1, 2, 4-7, 9, 11-13"
}
