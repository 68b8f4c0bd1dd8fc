import ./samples { file_text, random_network, riverton, riverton_text }

// Returns what the reader says of the example once some of its text has been replaced.
pub fn complaint(before: Str, after: Str) -> Text {
  _ = read(riverton_text().replace(before, after)) catch mistake {
    return "{mistake.row}: {mistake.message}"
  }

  "accepted"
}

test "the example is read as it's written" {
  subway = riverton()
  red = subway.lines[0]
  expect subway.name == "Riverton Metro" and subway.buses == Buses { interval: 300, turn: 180 }
  expect subway.lines.map(line => line.stops.size) == [10, 7, 3]
  expect red.interval == 240 and red.trains == 17
  expect red.stops[0]
    == Stop { station: "Airport", spares: 2, crossovers: [Crossover { turn: 300, berths: 2 }] }
  expect red.stops[2].crossovers == [Crossover { turn: 270, side: :before }]
  expect red.stops[7].crossovers == [Crossover { turn: 240, from: :after }]
  expect red.stops[5] == Stop { station: "Old Town", has_bus_stop: false }
  expect red.tunnels[4] == Tunnel { run: 90, bus: 360, section: "Downtown" }
}

test "a made-up network reads back as it's written" (seed: u32) {
  subway = random_network(seed)
  expect read(file_text(subway)).subway == subway
}

test "a file from Windows reads the same" {
  expect read("\u{feff}" + riverton_text().replace("\n", "\r\n")).subway.lines[2].station(2)
    == "Zoo"
}

test "rows have to come in order" {
  expect read("") fails Mistake { row: 1, .. }
  expect read("network A\nbuses every 5 turn 3") fails Mistake { row: 2, .. }
  expect complaint("buses every", "# every").starts_with("5: expected buses")
  expect complaint("station Hospital", "") == "28: expected a station"
  expect complaint("tunnel run 4:00", "#") == "9: two stations need a tunnel between them"
  expect complaint("station Hospital", "network B") == "27: there's already a network row"
  expect complaint("line Green", "line Gray every 5 trains 1\nline Green")
    == "52: a line needs at least two stations, and has to end at one"
}

test "a line calls at a station only once" {
  expect complaint("Zoo", "University").ends_with("but a line can't loop")
}

test "a line that couldn't run its normal service is refused" {
  expect complaint("trains 17", "trains 16")
    == "5: too few trains: normal service takes 14, and the stations' spares add 3"
  expect complaint("berths 2", "") == "5: the terminal Airport can only turn a train every 5:00"
  expect complaint("berths 2", "from before")
    == "5: the terminal Airport needs a crossover that can turn its trains"
  expect complaint("berths 2", "berths 2\ncrossover turn 1 side before")
    == "5: there's no tunnel before Airport, so leave out its crossover's side"
  expect complaint("Zoo", "Zoo\ncrossover turn 1 side after")
    == "52: there's no tunnel after Zoo, so leave out its crossover's side"
  expect complaint("berths 2", "berths 2 side before")
    == "5: the terminal Airport needs a crossover that can turn its trains"
}

test "a line has both of the options for working on one track, or neither" {
  subway =
    read(riverton_text().replace("trains 17", "trains 17 single-track 12 margin 0:45")).subway
  expect subway.lines[0].sharing == Sharing { longest_interval: 720, margin: 45 }
  expect subway.lines[1].sharing is none
  expect complaint("trains 17", "trains 17 single-track 12") == "5: line needs the option margin"
  expect complaint("trains 17", "trains 17 margin 1") == "5: line needs the option single-track"
  expect complaint("trains 17", "trains 17 single-track 12 margin 0")
    .starts_with("5: margin has to")
}

test "a display holds from 120 to a million characters" {
  size = each(120, 160, 1_000_000)
  expect read(riverton_text().replace(`Metro"`, "Metro\" display {size}")).subway.display == size
  expect riverton().display is none
}

test "anything else on the network's row is a mistake that names the display" {
  size = each("119", "1000001", "0", "-160", "+160", "160.0", "1,000", "wide", "9".repeat(30))
  expect complaint(`Metro"`, "Metro\" display {size}")
    == "2: display has to be a whole number from 120 to 1,000,000"
  expect complaint(`Metro"`, `Metro" display`) == "2: display needs a value"
  expect complaint(`Metro"`, `Metro" display 160 display 160`) == "2: display is given twice"
  expect complaint(`Metro"`, `Metro" width 160`).contains("It takes: display")
}

test "a damaged file is read or refused, and never panics" (position: u16, new_byte: u8?) {
  var damaged = copy riverton_text().bytes
  at = Int(position) % damaged.size
  if new_byte is some(byte) { damaged[at] = byte } else { damaged.truncate(at) }
  _ = read(damaged.utf8_lossy()) catch mistake {
    expect mistake.row >= 1
    return
  }
}

test "a comment or a quote mark doesn't split a power section in two" {
  written = each("Downtown#shared", `"Downtown"#shared`, "“Downtown”")
  expect complaint("Downtown\n  station \"City Hall\"", "{written}\n  station \"City Hall\"")
    .starts_with("42: ")
}

test "an apostrophe in a comment doesn't swallow a station's options" {
  expect complaint(`"Old Town" bus-stop no`, "O'Hare bus-stop no # no road at O'Hare")
    .starts_with("19: a quote is left open")
}

test "a backslash stays in a name" {
  expect read(riverton_text().replace("Zoo", `Zoo\Park`)).subway.lines[2].station(2) == `Zoo\Park`
}
