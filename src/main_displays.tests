// These tests run the real main on networks that have displays, and read its files of messages.
import csv
import server/scenarios { read_file, run_command, write_file }
import ./controller { page_for_row }
import ./main { refusal, with_tool, written }
import ./samples { five_stations, line_through_central, three_lines }

// The five stations, on a line where every blockage closes both tracks.
const no_sharing: Text = five_stations.replace(" single-track 12 margin 1", "")
const six_plans: Str = "Wrote 6 plans for 30 blockages"

fn with_display(text: Str, size: Str) -> Text {
  text.replace("network Tiny", "network Tiny display {size}")
}

const four_stations: Str = """
  network N display 160
  buses every 5 turn 3
  line Red every 4 trains 8 single-track 20 margin 1
  station A
  crossover turn 4
  tunnel run 2 bus 5 power P
  station B
  crossover turn 4
  tunnel run 2 bus 5 power P
  station C
  tunnel run 2 bus 5 power P
  station D
  crossover turn 4
  """

const trains_to_b: Str = "Trains are running from this station. Red line trains from here only run between A and B, about every 7 minutes."
const take_the_bus: Str = "No trains are running from this station. Replacement buses stop here. For the Red line, take the bus from here."

// Returns the rows of the file of messages that this cell of the first line's page leads to.
fn messages_for(place: Str, heading: Str = "Power stays on") -> List<List<Text>> {
  number = page_for_row("out", place, heading)[1].trim_prefix("Plan ")
  csv.rows(read_file("out/messages-{number}.csv") else panic("a plan has messages"), ',')
}

fn display_of(station: Str, rows: [List<Text>]) -> Text {
  (rows.first_where(row => row[0] == station) else panic("every station has a row"))[3]
}

test "a display only drops sentences until it fits, to the character" with scenarios {
  with_tool(() => {
    gap = " There are no Red line trains between B and D."
    expect written(with_display(no_sharing, "158")) == six_plans
    rows = messages_for("between B and C")
    expect rows[0] == ["station", "status", "message", "display"]
    expect display_of("A", rows) == trains_to_b + gap and display_of("A", rows).char_count() == 158

    expect written(with_display(no_sharing, "157")) == six_plans
    shorter = messages_for("between B and C")
    expect display_of("A", shorter) == trains_to_b
    expect display_of("C", shorter) == take_the_bus + gap
    expect display_of("C", shorter).char_count() == 157
  })
}

test "a display counts code points, and isn't cut at a full stop in a name" with scenarios {
  with_tool(() => {
    text = with_display(no_sharing, "165").replace("station B", `station "St. Émile"`)
    expect written(text) == six_plans
    rows = messages_for("between St. Émile and C")
    expect display_of("A", rows) == trains_to_b.replace("and B", "and St. Émile")
    shown = display_of("C", rows)
    expect shown == "{take_the_bus} There are no Red line trains between St. Émile and D."
    expect shown.char_count() == 165 and shown.size == 166
  })
}

test "a closed station's display may lose where to go instead" with scenarios {
  with_tool(() => {
    text = with_display(no_sharing, "120").replace("station C", "station C bus-stop no")
    expect written(text) == six_plans
    expect display_of("C", messages_for("between B and C"))
      == "This station is closed. No trains or replacement buses stop here. "
        + "The Red line doesn't serve this station."
  })
}

test "a large display has the whole message, and no display adds no column" with scenarios {
  with_tool(() => {
    expect written(with_display(no_sharing, "1000000")) == six_plans
    rows = messages_for("between B and C")
    expect rows[1..].all(row => row[3] == row[2])

    expect written(no_sharing) == six_plans
    expect messages_for("between B and C") == rows.map(row => copy row[..3])
  })
}

test "a display says which platform to use" with scenarios {
  with_tool(() => {
    _ = written(four_stations)
    expect display_of("C", messages_for("at C", "Only the track to A"))
      == "Trains are running from this station. "
        + "Red line trains in both directions use the platform for trains to D."
  })
}

test "a display with no room for the platform is a mistake, and nothing is written" with scenarios {
  with_tool(() => {
    text = four_stations.replace("Red", "Piccadilly").replace("station D", "station Northwood")
    write_file("net.txt", "# A comment\n" + text.replace("display 160", "display 120"))
    expect run_command("net.txt out")
      == refusal(1, "net.txt:2: display has to be at least 121, to say which platform to use")
    expect read_file("out/index.html") is none

    _ = written(text.replace("160", "121"))
    shown = display_of("C", messages_for("at C", "Only the track to A"))
    expect shown.ends_with("for trains to Northwood.") and shown.char_count() == 121
  })
}

test "an interchange's display keeps the line that has no trains" with scenarios {
  with_tool(() => {
    names = ["Red", "Blue", "Green", "Yellow"]
    lines = names.map(name => line_through_central(name, section: name))
    expect written("network N display 160\nbuses every 5 turn 3\n{lines.join("")}")
      == "Wrote 4 plans for 48 blockages"
    rows = csv.rows(read_file("out/messages-4.csv") else panic("each line has one plan"), ',')
    expect display_of("Central", rows)
      == "Trains are running from this station. The Red line is running normally. "
        + "The Blue line is running normally. For the Yellow line, take the bus from here."
  })
}

test "a display may lose the bus for one line, and isn't refused for that" with scenarios {
  with_tool(() => {
    expect written(three_lines()) == "Wrote 4 plans for 36 blockages"
    expect page_for_row("out", "at Central", "Power is switched off")[1..3] == [
      "Plan 2",
      "Red line: no trains between Red1 and Red2. Blue line: no trains between Blue1 and Blue2.",
    ]

    expect display_of("Central", messages_for("at Central", "Power is switched off"))
      == "Trains are running from this station. For the Red line, take the bus from here."
  })
}

test "the least size counts the apostrophe that stops a formula" with scenarios {
  with_tool(() => {
    text = four_stations.replace("Red", "Piccadilly").replace("station D", `station "Pier 1,=2"`)
    write_file("net.txt", text.replace("160", "121"))
    expect run_command("net.txt out").stderr.contains("display has to be at least 122,")
    write_file("net.txt", text.replace("160", "122"))
    expect run_command("net.txt out").exit_code == 0
    expect display_of("C", messages_for("at C", "Only the track to A")).ends_with(" to Pier 1,'=2.")
  })
}

test "a display that's too small, or isn't a number, is a mistake" with scenarios {
  with_tool(() => {
    write_file("net.txt", with_display(no_sharing, each("119", "wide")))
    expect run_command("net.txt out")
      == refusal(1, "net.txt:1: display has to be a whole number from 120 to 1,000,000")
  })
}
