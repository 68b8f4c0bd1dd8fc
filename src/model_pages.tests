// A slow model of what a controller reads on a plan's page, a row at a time, with | between a
// table's cells. It calls none of the code that writes the pages.
import html
import ./model { routes_of, services_of }
import ./model_messages { between, terminal, where_no_trains }
import ./network { Buses, Crossover, Line, Network }
import ./plan { LinePlan, Plan, Status }
import ./samples { numbers }
import ./single_track { SingleTrack }
import ./trains { Turn }

// Drops the markup from one row of HTML.
pub fn as_read(row: Str) -> Text {
  var parted = row.replace("</td><td>", " | ").replace("</th><th>", " | ")
  parted = parted.replace("<br>", "; ").replace("</div><div>", "; ")
  html.unescape("<>{parted}".split('<').map(piece => piece.cut('>').1 else "").join(""))
}

pub fn rows_as_read(page: Str) -> List<Text> {
  body = page.cut_text("<body>").1 else panic("a page has a body")
  body.lines().map(row => as_read(row)).filter(row => not row.is_empty())
}

pub fn summary(subway: Network, plan: Plan) -> Text {
  sentences = numbers(0, subway.lines.size).filter_map(number => {
    line = subway.lines[number]
    if plan.lines[number] is :one_track(single) {
      ends = between(line, single.stretch.first, single.stretch.last)
      return "{line.name} line: one track {ends}, using the track to {terminal(line, single.open_track)}."
    }

    where_no_trains(line, plan.lines[number]).map(gaps => "{line.name} line: no trains {gaps}.")
  })

  sentences.join(" ")
}

// The part of the page that says what to run.
pub fn service_rows(subway: Network, plan: Plan) -> List<Text> {
  var rows = List<Text>(), normal = List<Text>()
  for number, line in subway.lines {
    line_plan = plan.lines[number]
    if line_plan is :one_track(single) {
      rows.push("{line.name} line")
      rows.extend(train_rows(line, line_plan) + one_track_rows(line, single))
      continue
    }

    if where_no_trains(line, line_plan) is none {
      normal.push(line.name)
      continue
    }

    rows.push("{line.name} line")
    rows.extend(train_rows(line, line_plan) + bus_rows(line, line_plan, subway.buses))
  }

  if not normal.is_empty() {
    rows.extend(["Other lines", "Normal service: {normal.join(", ")}."])
  }

  rows
}

fn train_rows(line: Line, plan: LinePlan) -> List<Text> {
  if services_of(plan).is_empty() { return ["No trains can run."] }
  var rows: List<Text> = ["Trains run | Every (min:sec) | Trains | Reverse at"], total = 0
  for service in services_of(plan) {
    (first, last) = (service.first, service.last)
    inside: List<Int> = match plan {
      :two_tracks(_) => []
      :one_track(single) => numbers(single.stretch.first + 1, single.stretch.last)
    }

    outside = numbers(first.stop, last.stop + 1).filter(at => not inside.has(at))
    stops = outside.map(at => line.stops[at])
    spares = stops.filter(stop => stop.spares != 0).map(stop => "{stop.spares} at {stop.station}")
    note: Text = if spares.is_empty() { "" } else { " (spares: {spares.join(", ")})" }
    ends = between(line, first.stop, last.stop)
    turns = "{turn_words(line, first)}; {turn_words(line, last)}"
    rows.push("{ends} | {clock(service.interval)} | {service.trains}{note} | {turns}")
    total += service.trains
  }

  rows.push("This takes {total} of the line's {line.trains} trains. Hold the others.")
  rows
}

fn one_track_rows(line: Line, single: SingleTrack) -> List<Text> {
  stretch = single.stretch
  ends = between(line, stretch.first, stretch.last)
  crossings = [stretch.first_crossing, stretch.last_crossing].map(
    crossing => crossover_words(line, crossing.stop, crossing.crossover)
  )
  margin = clock(line.sharing?.margin else panic("the line can share a track"))
  [
    "One track | Open track | Margin (min:sec) | Change tracks at",
    "{ends} | the track to {terminal(line, single.open_track)} | {margin} | {crossings.join("; ")}",
    "The two directions enter the single track in turn, half an interval apart. "
      + "A train that's early waits for its direction's next turn. "
      + "After a train leaves it, none may enter the other way for {margin}.",
    "No buses are needed.",
  ]
}

fn turn_words(line: Line, turn: Turn) -> Text {
  "{crossover_words(line, turn.stop, turn.crossover)}, {clock(turn.crossover.turn)} to turn"
}

// A crossover's side is named by the station at the other end of the tunnel that it lies in.
fn crossover_words(line: Line, stop: Int, crossover: Crossover) -> Text {
  var place = "in the station"
  if crossover.side is some(side) {
    tunnel = if side == :before { stop - 1 } else { stop }
    [other] = [tunnel, tunnel + 1].filter(at => at != stop) else panic("it has two ends")
    place = "on the {line.stops[other].station} side"
  }

  "{line.stops[stop].station}: crossover {place}"
}

fn bus_rows(line: Line, plan: LinePlan, buses: Buses) -> List<Text> {
  if routes_of(plan).is_empty() {
    return ["No buses can run, as there's no bus stop on one side of the gap."]
  }

  var rows: List<Text> = ["Buses run | Every (min:sec) | Buses | Calling at"]
  for route in routes_of(plan) {
    one_way = numbers(route.first, route.last).sum(at => Int(line.tunnels[at].bus))

    // Another bus is needed for each departure until the first is ready to leave again.
    var count = 0
    for _ in 0..one_way + buses.turn + one_way + buses.turn by buses.interval { count += 1 }

    stops = numbers(route.first, route.last + 1).map(at => line.stops[at])
    calls = stops.filter(stop => stop.has_bus_stop).map(stop => stop.station).join(", ")
    ends = between(line, route.first, route.last)
    rows.push("{ends} ({clock(one_way)} each way) | {clock(buses.interval)} | {count} | {calls}")
  }

  rows
}

fn clock(seconds: Int) -> Text { "{seconds / 60}:{seconds % 60 / 10}{seconds % 10}" }

// Each station's name, status and message.
fn message_cells(subway: Network, plan: Plan) -> List<List<Text>> {
  model_messages.stations(subway).map(station => {
    status = model_messages.status(subway, plan, station)
    cells: List<Text> = [station, status.name, model_messages.message(subway, plan, station)]
    cells
  })
}

// The rows of a file of messages, with its headings first.
pub fn messages_file(subway: Network, plan: Plan) -> List<List<Text>> {
  size = subway.display else return [["station", "status", "message"]] + message_cells(subway, plan)

  var rows: List<List<Text>> = [["station", "status", "message", "display"]]
  for cells in message_cells(subway, plan) {
    texts = model_messages.shortenings(subway, plan, cells[0])
    rows.push(cells + [model_messages.display_text(texts, size) else panic("it's too small")])
  }

  rows
}

pub fn station_rows(subway: Network, plan: Plan) -> List<Text> {
  all = message_cells(subway, plan)
  var rows: List<Text> = ["Station | Status | Message"]
  for status in [Status.closed, Status.bus, Status.train] {
    label: Text = if status == :closed { "closed" } else { "served by {status.name}" }
    for cells in all.filter(cells => cells[1] == status.name) {
      names = all.filter(other => other[2] == cells[2]).map(other => other[0])
      rows.push_unique("{names.join("; ")} | {label} | {cells[2]}")
    }
  }

  rows
}
