// These tests run the real main on lines that can work on one track, and read its pages.
import server/scenarios { run_command, write_file }
import ./controller { cell_for_row, page_for_row }
import ./main { refusal, with_tool, written }
import ./model_pages { as_read }
import ./samples { five_stations }

const short_line: Str = """
  network Short
  buses every 5 turn 3
  line Red every 5 trains 6 single-track 12 margin 0:30
  station A
  crossover turn 2
  tunnel run 3 bus 6 power P1
  station B
  crossover turn 4
  tunnel run 1 bus 3 power P2
  station C
  tunnel run 1 bus 3 power P2
  station D
  crossover turn 4
  tunnel run 4 bus 8 power P3
  station E
  crossover turn 3
  """

fn expect_one_track(place: Str, stretch: Str, timetable: Str) {
  for (blocked, open) in [("A", "E"), ("E", "A")] {
    page = page_for_row("out", place, "Only the track to {blocked}")
    expect page[2] == "Red line: one track {stretch}, using the track to {open}."
    expect page[6].starts_with("between A and E | {timetable} | ")
  }
}

fn expect_both_tracks(place: Str) {
  for blocked in ["A", "E"] {
    expect page_for_row("out", place, "Only the track to {blocked}")
      == page_for_row("out", place, "Power stays on")
  }
}

test "trains share the other track where they can" with scenarios {
  with_tool(() => {
    expect written(five_stations) == "Wrote 12 plans for 60 blockages"
    expect_one_track("between B and C", "between B and D", "10:00 | 3")
    expect_one_track("at C", "between B and D", "10:00 | 3")
    expect_one_track("between A and B", "between A and B", "8:00 | 5")
    for place in ["at A", "at B", "between A and C"] { expect_both_tracks(place) }

    page = page_for_row("out", "at C", "Only the track to A")
    crossovers = "B: crossover in the station; D: crossover in the station"
    expect page.has("between B and D | the track to E | 1:00 | {crossovers}")
    news = "served by train | Trains are running from this station. "
      + "Red line trains run about every 10 minutes, on one track between B and D."
    expect page.has("A; B; D; E | {news}")
    expect page.has(
      "C | {news} Red line trains in both directions use the platform for trains to E."
    )
  })
}

test "an interval over the line's limit closes both tracks" with scenarios {
  with_tool(() => {
    expect written(five_stations.replace("single-track 12", "single-track 8"))
      == "Wrote 10 plans for 60 blockages"
    expect_one_track("between A and B", "between A and B", "8:00 | 5")
    expect_both_tracks("between B and C")
  })
}

test "a one-way crossover is passed over, and a tie goes to the first listed" with scenarios {
  with_tool(() => {
    text = five_stations
      .replace("single-track 12", "single-track 16")
      .replace("B\ncrossover turn 4", "B\ncrossover turn 4 side before")
      .replace("station C", "station C\ncrossover turn 4 from before")
    expect written(text) == "Wrote 11 plans for 60 blockages"
    for place in ["between B and C", "between C and D"] {
      expect_one_track(place, "between A and D", "16:00 | 3")
      expect page_for_row("out", place, "Only the track to E")
        .any(row => row.ends_with("| A: crossover in the station; D: crossover in the station"))
    }
  })
}

test "a stretch that ends at a terminal also leads to the plan for both tracks" with scenarios {
  with_tool(() => {
    expect written(five_stations.replace("single-track 12", "single-track 16"))
      == "Wrote 16 plans for 60 blockages"
    expect as_read(cell_for_row("out", "between A and C", "Only the track to A"))
      == "Plan 8, or Plan 2 if the platform at A is blocked too"
    expect page_for_row("out", "between A and C", "Only the track to A")
      .has("Red | between A and C, only the track to A, with the platform at A clear | on")
    expect_one_track("between C and E", "between B and E", "16:00 | 3")
    expect as_read(cell_for_row("out", "between C and E", "Only the track to A"))
      .ends_with(" if the platform at E is blocked too")
  })
}

test "a stretch between both terminals names both" with scenarios {
  with_tool(() => {
    _ = written(five_stations.replace("single-track 12", "single-track 30"))
    expect as_read(cell_for_row("out", "between A and E", "Only the track to E"))
      .ends_with(", or Plan 3 if the platform at A or E is blocked too")
    expect page_for_row("out", "between A and E", "Only the track to E")
      .has("Red | between A and E, only the track to E, with the platforms at A and E clear | on")
  })
}

test "a spare is only used if it's outside the single track" with scenarios {
  with_tool(() => {
    (station, timetable) = each(("C", "7:00 | 4"), ("A", "5:30 | 5 (spares: 1 at A)"))
    expect written(short_line.replace("station {station}", "station {station} spares 1"))
      == "Wrote 14 plans for 60 blockages"
    expect_one_track("between B and C", "between B and D", timetable)
  })
}

test "a line needs both options to share a track, and one alone is a mistake" with scenarios {
  with_tool(() => {
    expect written(five_stations.replace(" single-track 12 margin 1", ""))
      == "Wrote 6 plans for 30 blockages"
    (dropped, option) = each((" margin 1", "margin"), (" single-track 12", "single-track"))
    write_file("net.txt", five_stations.replace(dropped, ""))
    expect run_command("net.txt out") == refusal(1, "net.txt:3: line needs the option {option}")
  })
}
