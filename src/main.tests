// These tests run the real main on a simulated machine. Other test files do that too, by the `pub`
// helpers here.
import csv
import server/scenarios { CommandResult, read_file, run_command, write_file }
import ./controller { look_up_every_blockage, page_for_row }
import ./samples { file_text, five_stations, random_network, riverton, riverton_text, tiny }

// The scene begins with three networks on the disk: "riverton", "tiny" and "other".
pub fn with_tool(scene: fn()) {
  scenarios.run(main, autostart: false, () => {
    write_file("riverton", riverton_text())
    write_file("tiny", tiny)
    write_file("other", tiny.replace("station Y", "station Z"))
    scene()
  })
}

pub fn refusal(exit_code: u8, message: Str) -> CommandResult {
  CommandResult { exit_code, stderr: "subway-playbook: {message}\n" }
}

// Writes a network's playbook, checks all of it against the model, and returns the summary.
pub fn written(text: Str) -> Text {
  write_file("net.txt", text)
  run = run_command("net.txt out")
  expect run.exit_code == 0
  look_up_every_blockage(network_file.read(text).subway, "out")
  run.stdout.cut_text(" to out").0
}

test "it writes an index, and a page and messages for each plan" with scenarios {
  with_tool(() => {
    expect run_command("riverton out")
      == CommandResult { stdout: "Wrote 36 plans for 178 blockages to out (edition 48a92ddd).\n" }
    for name in ["index.html", "line-3.html", "plan-36.html"] {
      expect read_file("out/{name}") is some(page) and page.contains("Edition 48a92ddd")
    }

    expect read_file("out/messages-1.csv") is some(rows) and rows.lines().size == 19
  })
}

test "the edition changes with the network's file, and with the plans that are made from it" {
  (book, other_book) = (Playbook(riverton()), Playbook(random_network(1)))
  expect edition_of("a", book) != edition_of("b", book)
  expect edition_of("a", book) != edition_of("a", other_book)
}

test "the example's index leads from every blockage to its answer" with scenarios {
  with_tool(() => {
    expect run_command("riverton out").exit_code == 0
    look_up_every_blockage(riverton(), "out")
  })
}

test "a made-up network's index leads from every blockage to its answer" (seed: u32)
    with scenarios {
  set_time_limit(120s)
  subway = random_network(seed)
  with_tool(() => {
    write_file("made-up", file_text(subway))
    expect run_command("made-up out").exit_code == 0
    look_up_every_blockage(subway, "out")
  })
}

test "a bad network is reported by its row, and leaves the old playbook" with scenarios {
  with_tool(() => {
    expect run_command("tiny out").exit_code == 0
    before = read_file("out/index.html")
    write_file("bad", tiny.replace("bus 5", ""))
    expect run_command("bad out") == refusal(1, "bad:6: tunnel needs the option bus")
    expect run_command("missing out") == refusal(2, "missing: no such file or folder")
    expect run_command("tiny").exit_code == 2
    expect read_file("out/index.html") == before
  })
}

// The five stations, where a blockage closes both tracks, with these options on the network's row.
fn with_options(options: Str) -> Text {
  five_stations.replace(" single-track 12 margin 1", "").replace("Tiny", "Tiny {options}")
}

// Writes a network's playbook, and returns the rows of its messages for a blockage of this place.
fn messages_for(text: Str, place: Str) -> List<List<Text>> {
  expect written(text) == "Wrote 6 plans for 30 blockages"
  messages_for_row(place, "Power stays on")
}

fn messages_for_row(place: Str, heading: Str) -> List<List<Text>> {
  number = page_for_row("out", place, heading)[1].trim_prefix("Plan ")
  csv.rows(read_file("out/messages-{number}.csv") else panic("a plan has messages"), ',')
}

const trains_to_b: Str = "Trains are running from this station. Red line trains from here only run between A and B, about every 7 minutes."
const take_the_bus: Str = "No trains are running from this station. Replacement buses stop here. For the Red line, take the bus from here."

test "a display has as many whole sentences as fit" with scenarios {
  with_tool(() => {
    gap = " There are no Red line trains between B and D."
    rows = messages_for(with_options("display 158"), "between B and C")
    expect rows[0] == ["station", "status", "message", "display"]
    expect rows[1][3] == trains_to_b + gap and rows[1][3].char_count() == 158

    shorter = messages_for(with_options("display 157"), "between B and C")
    expect shorter[1][3] == trains_to_b
    expect shorter[3][3] == take_the_bus + gap and shorter[3][3].char_count() == 157
  })
}

test "a display counts code points, and isn't cut at a full stop in a name" with scenarios {
  with_tool(() => {
    text = with_options("display 165").replace("station B", `station "St. Émile"`)
    rows = messages_for(text, "between St. Émile and C")
    expect rows[1][3] == trains_to_b.replace("and B", "and St. Émile")
    expect rows[3][3] == "{take_the_bus} There are no Red line trains between St. Émile and D."
    expect rows[3][3].char_count() == 165 and rows[3][3].size == 166
  })
}

test "a closed station's display may lose where to go instead" with scenarios {
  with_tool(() => {
    text = with_options("display 120").replace("station C", "station C bus-stop no")
    expect messages_for(text, "between B and C")[3][3]
      == "This station is closed. No trains or replacement buses stop here. "
        + "The Red line doesn't serve this station."
  })
}

test "a large display has the whole message, and no display adds no column" with scenarios {
  with_tool(() => {
    rows = messages_for(with_options("display 1000000"), "between B and C")
    expect rows[1..].all(row => row[3] == row[2])
    expect messages_for(with_options(""), "between B and C") == rows.map(row => copy row[..3])
  })
}

const four_stations: Str = """
  network N display 160
  buses every 5 turn 3
  line Red every 4 trains 8 single-track 20 margin 1
  station A
  crossover turn 4
  tunnel run 2 bus 5 power P
  station B
  crossover turn 4
  tunnel run 2 bus 5 power P
  station C
  tunnel run 2 bus 5 power P
  station D
  crossover turn 4
  """

// Writes a network's playbook, and returns what a station's display shows for one cell's plan.
fn display_at(station: Str, text: Str, place: Str, heading: Str) -> Text {
  _ = written(text)
  rows = messages_for_row(place, heading)
  (rows.first_where(row => row[0] == station) else panic("every station has a row"))[3]
}

test "a display says which platform to use" with scenarios {
  with_tool(() => {
    expect display_at("C", four_stations, "at C", "Only the track to A")
      == "Trains are running from this station. "
        + "Red line trains in both directions use the platform for trains to D."
  })
}

test "a display with no room for the platform is a mistake, and nothing is written" with scenarios {
  with_tool(() => {
    text = four_stations.replace("Red", "Piccadilly").replace("station D", "station Northwood")
    write_file("net.txt", "# A comment\n" + text.replace("display 160", "display 120"))
    expect run_command("net.txt out")
      == refusal(1, "net.txt:2: display has to be at least 121, to say which platform to use")
    expect read_file("out/index.html") is none

    shown = display_at("C", text.replace("160", "121"), "at C", "Only the track to A")
    expect shown.ends_with("for trains to Northwood.") and shown.char_count() == 121
  })
}

fn line_through_central(name: Str) -> Text {
  """
    line {name} every 5 trains 6
    station {name}1
    crossover turn 3
    tunnel run 2 bus 6 power {name}
    station Central
    tunnel run 2 bus 6 power {name}
    station {name}2
    crossover turn 3

    """
}

test "an interchange's display keeps the line that has no trains" with scenarios {
  with_tool(() => {
    lines = ["Red", "Blue", "Green", "Yellow"].map(name => line_through_central(name))
    expect written("network N display 160\nbuses every 5 turn 3\n{lines.join("")}")
      == "Wrote 4 plans for 48 blockages"
    rows = csv.rows(read_file("out/messages-4.csv") else panic("each line has one plan"), ',')
    expect rows[2][3]
      == "Trains are running from this station. The Red line is running normally. "
        + "The Blue line is running normally. For the Yellow line, take the bus from here."
  })
}

test "the least size counts the apostrophe that stops a formula" with scenarios {
  with_tool(() => {
    text = four_stations.replace("Red", "Piccadilly").replace("station D", `station "Pier 1,=2"`)
    write_file("net.txt", text.replace("160", "121"))
    expect run_command("net.txt out").stderr.contains("display has to be at least 122,")
    write_file("net.txt", text.replace("160", "122"))
    expect run_command("net.txt out").exit_code == 0
    expect messages_for_row("at C", "Only the track to A")[3][3].ends_with(" to Pier 1,'=2.")
  })
}

test "a display that's too small, or isn't a number, is a mistake" with scenarios {
  with_tool(() => {
    write_file("net.txt", with_options(each("display 119", "display wide")))
    expect run_command("net.txt out")
      == refusal(1, "net.txt:1: display has to be a whole number from 120 to 1,000,000")
  })
}
