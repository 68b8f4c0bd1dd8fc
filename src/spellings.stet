// Refuses a second spelling of a name. Names are matched exactly everywhere else, so one would
// split a station or a power section in two.
import unicode
import ./statement { Statement }

// How the names of one kind, such as stations, were first written.
pub type Spellings { by_key: Map<Text, Text> }

pub fn Spellings.new() -> Spellings { Spellings { by_key: Map() } }

// A station or a power section may be named again, but only in the same spelling.
pub fn Spellings.add_mention(edit self, row: Statement, name: Str) {
  first = @remember(name) else return
  if first == name { return }
  var message = "\"{name}\" was written as \"{first}\" before"
  if appearance(name) != appearance(first) {
    message.add(". {spelling_rule}")
  } else if unicode.name_key(name) != unicode.name_key(first) {
    message.add(". Look for an unusual space, dash, apostrophe or hidden character")
  }

  fail row.mistake(message)
}

// A line may not be named again, in any spelling.
pub fn Spellings.add_line(edit self, heading: Statement) {
  first = @remember(heading.name) else return
  var message = "there's already a line called {heading.name}"
  if appearance(heading.name) != appearance(first) {
    message.add(", written as \"{first}\". {spelling_rule}")
  }

  fail heading.mistake(message)
}

// Returns how this name was first written, or none if this is the first time.
fn Spellings.remember(edit self, name: Str) -> Text? {
  key = spelling_key(name)
  if @by_key.get(key) is some(first) { return first }
  @by_key[key] = name
  none
}

const spelling_rule: Str = "Names have to differ in more than case, spaces, punctuation and accents"

// This is the same for two spellings of one name, including any two that have the same appearance.
fn spelling_key(name: Str) -> Text {
  var key = "", last = ' ', is_after_break = false
  for char in unicode.nfd(appearance(name)).chars {
    if is_break(char) {
      is_after_break = true
    } else if not is_accent(char, on: last) {
      if is_after_break and unicode.is_digit(last) and unicode.is_digit(char) { key.push(' ') }
      key.push_char(if char == 'ı' { 'i' } else { char })
      last = char
      is_after_break = false
    }
  }

  key
}

// Unicode counts the Hawaiian ʻ as a letter.
fn is_break(char: Char) -> Bool {
  char.is_space() or char == 'ʻ' or unicode.category(plain_form(char)).label.starts_with("P")
}

// In other scripts, a mark often makes another letter, or is a vowel.
fn is_accent(char: Char, on: Char) -> Bool {
  unicode.category(char) == :nonspacing_mark and unicode.script(on) is :latin | :greek
}

// This is the same for two names that a reader would take for one.
fn appearance(name: Str) -> Text {
  var visible = ""
  for char in name.chars {
    if not unicode.is_default_ignorable(char) { visible.push_char(plain_form(char)) }
  }

  unicode.name_key(unicode.words(unicode.nfkc(visible)).join(" "))
}

fn plain_form(char: Char) -> Char {
  if char is '’' | '‘' | 'ʼ' | '´' | '`' { return '\'' }
  if char == '−' or unicode.category(char) == :dash_punctuation { '-' } else { char }
}
