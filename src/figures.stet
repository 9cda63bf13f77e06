// Rounds and writes the numbers in a report.
import ./statistics { Duel, Share }

pub fn share_text(share: Share) -> Text { percent(share.won_36ths, share.all_36ths()) }

// Writes the share of a side that's ahead. It never rounds to 50%, which would read as a tie.
pub fn lead_text(share: Share) -> Text {
  proved require share.won_36ths > 18 * share.games

  if hundredths(share.won_36ths, share.all_36ths()) == 5000 { ">50.00%" } else { share_text(share) }
}

// A margin is read from the share that's printed, so it takes in that share's rounding. It's
// rounded up, so that it's never understated.
pub fn margin_text(share: Share) -> Text {
  printed = hundredths(share.won_36ths, share.all_36ths())
  rounding = (F64(printed) - 10_000.0 * share.chance()).abs()
  "±{((10_000.0 * share.margin() + rounding).ceil() / 100.0).to_fixed(2)}%"
}

// Writes how far the second play trails the first.
pub fn behind_text(duel: Duel) -> Text { percent(duel.only_first - duel.only_second, duel.games) }

// Writes how much a roll adds to the share before it. Both are of the same games.
pub fn luck_text(after: Share, before: Share) -> Text {
  signed_percent(after.won_36ths - before.won_36ths, before.all_36ths())
}

fn signed_percent(part: i128, out_of: i128) -> Text {
  sign = if part > 0 { "+" } else if part < 0 { "-" } else { "" }
  "{sign}{percent(part.abs(), out_of)}"
}

// It never rounds to 0% or 100%, which would read as a certainty.
fn percent(part: i128, out_of: i128) -> Text {
  if is_sliver(part, out_of) { return "<0.01%" }
  if is_sliver(out_of - part, out_of) { return ">99.99%" }

  rounded = hundredths(part, out_of)
  "{rounded / 100}.{(rounded % 100).zero_pad(2)}%"
}

fn is_sliver(part: i128, out_of: i128) -> Bool { 0 < part * 10_000 < out_of }

// Rounds a share to hundredths of a percent. A tie goes to the even one, so that a share and the
// rest of its games always total 100%.
fn hundredths(part: i128, out_of: i128) -> Int {
  require 0 <= part <= out_of, out_of > 0

  Int((part * 10_000).div_round(out_of, :half_even) else never)
}

// Writes rising numbers as in "1, 2, 4-7".
pub fn places_text(places: [Int]) -> Text {
  var words = List<Text>(), start = 0
  for i, place in places {
    if places.get(i + 1) == place + 1 { continue }

    if i - start >= 2 {
      words.push("{places[start]}-{place}")
    } else {
      for each_place in places[start..i + 1] { words.push("{each_place}") }
    }

    start = i + 1
  }

  words.join(", ")
}
