import random
import server/scenarios
import ./main { expect_mistake, with_tool }
import ./network_file { complaint }
import ./samples { riverton_text }
import ./statement { Mistake }

fn two_lines(first_section: Str, second_section: Str) -> Text {
  """
    network N
    buses every 5 turn 3
    line M4 every 5 trains 4
    station A
    crossover turn 3
    tunnel run 3 bus 6 power "{first_section}"
    station B
    crossover turn 3
    line M5 every 5 trains 4
    station C
    crossover turn 3
    tunnel run 3 bus 6 power "{second_section}"
    station D
    crossover turn 3
    """
}

test "a name means one thing, and has one spelling" {
  expect complaint("line Blue", "line RED") == "32: there's already a line called RED"
  expect complaint("Zoo", "central") == `58: "central" was written as "Central" before`
  expect complaint("power B2", "power downtown").starts_with(`45: "downtown" was written as`)
}

test "two names that look the same on a page aren't two sections or two stations" {
  second = each("Down  town", "Down\u{a0}town", "Down town\u{200b}")
  text = riverton_text().replace("5:00 power Downtown", "5:00 power \"{second}\"")
  expect network_file.read(text.replace("Downtown", `"Down town"`)) fails Mistake { row: 40, .. }
  expect complaint("Zoo", `"St Anne’s"`).starts_with(`58: "St Anne’s" was written as "St Anne's"`)
}

// Gives names to two lines, to two stations or to two power sections.
fn renamed(kind: Int, first: Str, second: Str) -> Text {
  (a, b) = [("Red", "Green"), ("Hospital", "Zoo"), ("R3", "B3")][kind]
  riverton_text().replace(" {a}", " \"{first}\"").replace(" {b}", " \"{second}\"")
}

fn is_refused(text: Str) -> Bool {
  _ = network_file.read(text) catch _ { return true }
  false
}

test "a second spelling of a line, a station or a power section is refused" {
  (first, second) = each(
    ("Kadıköy", "KADIKÖY"),
    ("Reuilly-Diderot", "Reuilly – Diderot"),
    ("İzmir", "izmir"),
    ("Piața", "Piaţa"),
    ("Οδός", "ΟΔΟΣ"),
    ("Hawaiʻi", "Hawai'i"),
    ("Anne's", "Anne′s"),
    ("1.11", "1 - 11"),
    ("R1", "R1'"),
    ("Rene", "René"),
  )

  _ = network_file.read(renamed(each(0..3), first, second)) catch mistake {
    expect mistake.message.contains(first) and mistake.message.contains(second)
    return
  }

  panic("it was accepted")
}

test "a power section that's spelled in two ways is a mistake" with scenarios {
  with_tool(() => {
    (first, second) = each(("Kadıköy", "KADIKÖY"), ("Reuilly-Diderot", "Reuilly – Diderot"))
    expect_mistake(
      two_lines(first, second),
      "12: \"{second}\" was written as \"{first}\" before. "
        + "Names have to differ in more than case, spaces, punctuation and accents",
    )
  })
}

test "a line that's named again in another spelling is a mistake" with scenarios {
  with_tool(() => {
    expect_mistake(
      two_lines("P", "Q").replace("M4", "Red-1").replace("M5", `"red 1"`),
      "9: there's already a line called red 1, written as \"Red-1\". "
        + "Names have to differ in more than case, spaces, punctuation and accents",
    )
  })
}

test "any letter in capitals is a second spelling" {
  for code in 0x41..0x2000 {
    letter = "{Char.of(u32(code)) else panic("these are all characters")}"
    if unicode.upper(letter) != letter {
      expect is_refused(renamed(2, "x{letter}", "x{unicode.upper(letter)}"))
    }
  }
}

test "names that differ in a letter, a sign or a break between digits are accepted" {
  (first, second) = each(
    ("P1-11", "P11-1"),
    ("P1 11", "P11 1"),
    ("1.11", "11.1"),
    ("1.11", "111"),
    ("R1", "R1+"),
    ("C1", "\u{421}1"),
    ("Łódź", "Lodz"),
  )

  _ = network_file.read(renamed(each(0..3), first, second))
}

// Each row has ways to write one character of a name, and no two rows are the same character.
const characters: List<List<Text>> = [
  ["1", "１"],
  ["2"],
  ["٣"],
  ["i", "I", "ı", "İ", "í", "Î", "i\u{308}"],
  ["t", "T", "ț", "ţ", "Ť"],
  ["s", "S", "Ｓ"],
  ["e", "é", "É", "ệ", "e\u{301}", "e\u{200d}\u{301}", "e\u{301}\u{323}"],
  ["ο", "Ο", "ό", "Ὄ"],
  ["σ", "ς", "Σ"],
  ["c", "Ç"],
  ["с", "С"],  // These are Cyrillic, as are the next two rows.
  ["и", "И"],
  ["й", "Й", "и\u{306}"],
  ["か"],
  ["が", "か\u{3099}"],
  ["क"],
  ["कु"],
  ["+"],
]

const digit_rows = 3
const spaces: List<Text> = [" ", "  ", "\u{a0}", "\u{202f}", "\u{3000}", " \u{200b} "]
const apostrophes: List<Text> = ["'", "’", "‘", "ʼ", "ʻ", "´", "`", "′"]
const dashes: List<Text> = ["-", "‐", "‑", "–", " – ", "—", "−"]
const breaks: List<Text> = spaces + apostrophes + dashes + [".", "/", "_", "(", "・"]

// These aren't breaks, even between two digits.
const invisible: List<Text> = ["\u{ad}", "\u{feff}", "\u{2060}", "\u{200b}"]

// Writes these characters in any of their ways, with or without breaks and invisible characters
// around each. It returns the name, and the places where it has a break between two digits.
fn spelled(edit rng: random.Rng, rows: [Int]) -> (Text, List<Int>) {
  var name = "", digit_breaks = List<Int>()
  for at in 0..=rows.size {
    if rng.below(2) == 0 {
      name.add(breaks[rng.below(breaks.size)])
      if 0 < at < rows.size and rows[at - 1] < digit_rows and rows[at] < digit_rows {
        digit_breaks.push(at)
      }
    }

    if rng.below(4) == 0 { name.add(invisible[rng.below(invisible.size)]) }
    if rows.get(at) is some(row) { name.add(characters[row][rng.below(characters[row].size)]) }
  }

  (name, digit_breaks)
}

test "any break or invisible character in a name makes a second spelling" {
  (kind, mark) = (each(0..3), each(breaks + invisible))
  for name in ["{mark}StYard", "St{mark}Yard", "StYard{mark}"] {
    expect is_refused(renamed(kind, "StYard", name))
  }
}

test "a name that's typed in two ways is refused, and either way alone is accepted" (seed: u32) {
  var rng = random.new(seed)
  letters = List.filled_by(12, _ => digit_rows + rng.below(characters.size - digit_rows))
  (first, _) = spelled(edit rng, letters)
  (second, _) = spelled(edit rng, letters)
  kind = each(0..3)
  if first != second { expect is_refused(renamed(kind, first, second)) }
  expect not is_refused(renamed(kind, first, "Other"))
}

test "two names are refused just if they're two spellings of one" (seed: u32) {
  var rng = random.new(seed)
  choices = if rng.below(3) == 0 { digit_rows + 1 } else { characters.size }
  rows = List.filled_by(1 + rng.below(4), _ => rng.below(choices))
  var other_rows = copy rows
  if rng.below(2) == 0 {
    at = rng.below(rows.size)
    other_rows[at] = (rows[at] + 1) % characters.size
  }

  (first, first_breaks) = spelled(edit rng, rows)
  (second, second_breaks) = spelled(edit rng, other_rows)
  if first == second { return }
  expect is_refused(renamed(each(0..3), first, second))
    == (rows == other_rows and first_breaks == second_breaks)
}
