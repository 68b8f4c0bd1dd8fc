import ./network { clock_text }

fn parsed(text: Str) -> Statement { parse(1, text) else panic("the row isn't blank") }

fn complaint(text: Str) -> Text {
  _ = parse(7, text) catch mistake { return "{mistake.row}: {mistake.message}" }
  "accepted"
}

test "a row has a keyword, a name and options in any order" {
  statement = parsed(`  line "King's Line" trains 18 every 4:30  # the busy one`)
  expect statement.keyword == :line and statement.name == "King's Line"
  expect statement.time("every") == 270 and statement.count("trains", 1) == 18
  expect parse(1, "") is none and parse(1, "  # it's a comment") is none
}

test "a row that can't be read says why" {
  expect complaint("station King's Cross").starts_with("7: a quote is left open")
  expect complaint("station Pier#1").starts_with("7: put a space before a comment")
  expect complaint(`station "Old"Town`) == "7: put a space after a closing quote"
  expect complaint("staton A").starts_with(`7: unknown keyword "staton"`)
  expect complaint("station Old Town").ends_with("Put quotes around a name of several words")
  expect complaint(`station " "`) == "7: station needs a name"
  expect complaint("tunnel run") == "7: run needs a value"
  expect complaint("tunnel run 1 run 2") == "7: run is given twice"
  expect complaint("station A\u{1b}B") == "7: a word has a control character in it"
}

test "a value has to be of its option's kind" {
  statement = parsed("crossover berths 0 side left from 99999999999999999999")
  expect statement.time("turn") fails Mistake { message: "crossover needs the option turn", .. }
  expect statement.count("berths", 1) fails Mistake { .. }
  expect statement.count("from", 0) fails Mistake { .. }
  expect statement.side("side") fails Mistake { .. }
  expect statement.yes_or_no("side", true) fails Mistake { .. }
}

test "a time reads back as it's written" (seconds: Seconds) {
  expect parse_time(clock_text(seconds)) == seconds
}

test "a time is minutes, with two digits of seconds or none" {
  expect parse_time("4") == 240 and parse_time("1440") == 86_400
  expect parse_time(each("0", "0:00", "4:5", "4:60", "4:", ":30", "-4", "4.5", "1440:01")) is none
}

// Each of these means something to a shell, a word processor or a network file.
const awkward: List<Text> = ["a", "é", " ", "#", "'", "\"", "\\", "$", "’", "“"]

fn awkward_text(picks: [u8]) -> Text {
  picks.first_items(5).map(pick => awkward[Int(pick) % awkward.size]).join("")
}

test "a name in quotes is read as it's written, whatever the comment" (
  letters: List<u8>,
  comment: List<u8>,
) {
  quote = each("\"", "'")
  name = "N{awkward_text(letters).replace(quote, "")}"
  statement = parsed("station {quote}{name}{quote} spares 2 #{awkward_text(comment)}")
  expect statement.name == name and statement.count("spares", 0) == 2
}

test "a bare name is read as it's written, or else refused for a quote mark or a #" (
  letters: List<u8>,
  comment: List<u8>,
) {
  name = "N{awkward_text(letters).replace(" ", "")}"
  row = "station {name} spares 2 #{awkward_text(comment)}"
  if ["#", "'", "\"", "“"].any(mark => name.contains(mark)) {
    expect parse(1, row) fails Mistake { .. }
  } else {
    expect parsed(row).name == name and parsed(row).count("spares", 0) == 2
  }
}
