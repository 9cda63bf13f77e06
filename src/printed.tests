// Reads the tables of a report back, for the tests.

// A row of the table of plays. The first row has no Behind figure.
pub data PlayRow {
  place: Int,
  play: Text,
  wins: Text,
  margin: Text,
  games: Text,
  behind: Text,
  rivals: List<Int>,
}

// A row of the table of rolls. The row for "All" has no play, luck or rivals.
pub data RollRow {
  roll: Text,
  ways: Int,
  play: Text = "",
  wins: Text,
  margin: Text,
  luck: Text = "",
  rivals: Text = "",
}

pub fn play_rows(report: Str) -> List<PlayRow> {
  var rows = List<PlayRow>()
  for line in lines_under("#", report) {
    words = line.words().list()
    (left, right) = cut_at_wins(words)
    is_first = rows.is_empty()
    rows.push(PlayRow {
      place: number(left[0]),
      play: left[1..].join(" "),
      wins: right[0],
      margin: right[1],
      games: right[2],
      behind: if is_first { "" } else { right[3] },
      rivals: places_in(right[if is_first { 3 } else { 4 }..]),
    })
  }

  rows
}

pub fn roll_rows(report: Str) -> List<RollRow> {
  lines_under("Roll", report).map(line => {
    words = line.words().list()
    (left, right) = cut_at_wins(words)
    has_luck = right.size > 2
    RollRow {
      roll: left[0],
      ways: number(left[1]),
      play: left[2..].join(" "),
      wins: right[0],
      margin: right[1],
      luck: if has_luck { right[2] } else { "" },
      rivals: if has_luck { right[3..].join(" ") } else { "" },
    }
  })
}

// Returns the row of a roll such as "6-5", or of "All".
pub fn roll_row(report: Str, roll: Str) -> RollRow {
  roll_rows(report).first_where(row => row.roll == roll) else panic("no such row")
}

// Returns the rows of the table whose first column has this heading.
fn lines_under(heading: Str, report: Str) -> List<Str> {
  rows = report.split_text("\n\n").first_where(it => it.words().first() == heading)
    else panic("no such table")
  rows.lines().split_off(1)
}

// A play has any number of words, so the columns after it are found from the first share.
fn cut_at_wins(words: [Str]) -> ([Str], [Str]) {
  at = words.find_where(word => word.ends_with("%")) else panic("a row has a share")
  (words[..at], words[at..])
}

// Reads places that are written like "1, 2, 4-7".
fn places_in(words: [Str]) -> List<Int> {
  var places = List<Int>()
  for word in words {
    (first, last) = word.trim_suffix(",").cut('-')
    for place in number(first)..=number(last else first) { places.push(place) }
  }

  places
}

pub fn number(text: Str) -> Int { text.to_int() else panic("not a number") }
