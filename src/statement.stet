// One row of a network file, such as `line "Red" every 4:00 trains 18`.
import ./network { Count, Seconds, Side, max_count }

// Something that the planner has to correct. `row` is the number of a line in the file.
pub data Mistake { row: Int, message: Text }

// Each keyword may have a name after it, and then has options, which are a word and a value each.
pub table Keyword | has_name: Bool | options: Str {
  network         | true           | "display"
  buses           | false          | "every turn"
  line            | true           | "every trains single-track margin"
  station         | true           | "spares bus-stop"
  crossover       | false          | "turn berths side from"
  tunnel          | false          | "run bus power separate"
}

pub type Statement {
  pub readonly row: Int,
  pub readonly keyword: Keyword,
  pub readonly name: Text = "",
  options: Map<Text, Text> = Map(),
}

// Returns none for a row that's blank or only has a comment.
pub fn parse(row: Int, text: Str) -> Statement? {
  words = split_words(row, text)
  if words.any(word => word.chars.any(char => char.is_unsafe_to_print())) {
    fail Mistake { row, message: "a word has a control character in it" }
  }

  first = try words.first()
  keyword = Keyword.from_name(first) else {
    keywords = Keyword.all.map(keyword => keyword.name).join(", ")
    fail Mistake { row, message: "unknown keyword \"{first}\". Use one of: {keywords}" }
  }

  var statement = Statement { row, keyword }
  if keyword.has_name {
    if words.size < 2 or words[1].is_blank() { fail statement.mistake("{first} needs a name") }
    statement.name = words[1]
  }

  for pair in words[if keyword.has_name { 2 } else { 1 }..].chunks(2) { statement.add_option(pair) }

  statement
}

const blank = ascii_set(" \t\r")

// A word is exactly what's written, less the quotes around it. A row that could be read in two ways
// is refused, since a wrong guess at a name would split a station or a power section in two.
fn split_words(row: Int, text: Str) -> List<Text> {
  var words = List<Text>(), rest = text.trim_chars(blank)
  while not rest.is_empty() and not rest.starts_with("#") {
    (word, after) = first_word(rest) else {
      message = `a quote is left open, or is curly. Write a name as "King's Cross"`
      fail Mistake { row, message }
    }

    if after.starts_with("#") {
      fail Mistake {
        row,
        message: "put a space before a comment, or quotes around a name with a #",
      }
    }

    if not after.is_empty() and not blank.has(after[0]) {
      fail Mistake { row, message: "put a space after a closing quote" }
    }

    words.push(word)
    rest = after.trim_chars(blank)
  }

  words
}

// Returns the word and what follows it, or none if it has a quote mark that doesn't enclose it.
fn first_word(text: Str) -> (Str, Str)? {
  for quote in ["\"", "'"] {
    if text.strip_prefix(quote) is some(inside) {
      (word, after) = inside.cut_text(quote)
      return (word, try after)
    }
  }

  end = text.find_in(ascii_set(" \t\r#")) else text.size
  if text[..end].chars.any(char => char is '"' | '\'' | '“' | '”' | '‘') { return none }
  (text[..end], text[end..])
}

fn Statement.add_option(edit self, pair: [Text]) {
  option = pair[0]
  known = @keyword.options.words().list()
  if not known.any(word => word == option) {
    var message = "{@keyword.name} has no option \"{option}\""
    if not known.is_empty() { message.add(". It takes: {known.join(", ")}") }
    if @keyword.has_name { message.add(". Put quotes around a name of several words") }
    fail @mistake(message)
  }

  if pair.size < 2 or pair[1].is_blank() { fail @mistake("{option} needs a value") }
  if @options.has(option) { fail @mistake("{option} is given twice") }
  @options[option] = pair[1]
}

pub fn Statement.mistake(self, message: Str) -> Mistake { Mistake { row: @row, message } }

pub fn Statement.has(self, option: Str) -> Bool { @options.has(option) }

pub fn Statement.text(self, option: Str) -> Str {
  @options.get(option) else fail @mistake("{@keyword.name} needs the option {option}")
}

pub fn Statement.time(self, option: Str) -> Seconds {
  parse_time(@text(option))
    else fail @mistake("{option} has to be minutes, such as 4 or 4:30, from 0:01 to a whole day")
}

fn parse_time(text: Str) -> Seconds? {
  (minutes_text, rest) = text.cut(':')
  seconds_text = rest else "00"
  minutes = try Count.of(try minutes_text.parse_digits(10))
  seconds = try Count.of(try seconds_text.parse_digits(10))
  if seconds_text.size != 2 or seconds >= 60 { return none }
  Seconds.of(minutes * 60 + seconds)
}

pub fn Statement.count(self, option: Str, least: Int) -> Count {
  claim if succeeds { result >= least }

  if @text(option).parse_digits(10) is some(number) and Count.of(number) is some(count) {
    if count >= least { return count }
  }

  fail @mistake("{option} has to be a whole number from {least} to {max_count.with_commas()}")
}

pub fn Statement.side(self, option: Str) -> Side? {
  word = try @options.get(option)
  Side.from_name(word) else fail @mistake("{option} has to be before or after")
}

pub fn Statement.yes_or_no(self, option: Str, default: Bool) -> Bool {
  word = @options.get(option) else return default
  if word != "yes" and word != "no" { fail @mistake("{option} has to be yes or no") }
  word == "yes"
}
