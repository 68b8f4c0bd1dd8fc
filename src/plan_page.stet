// A plan's response page for controllers, and its file of station messages.
import csv
import markup
import ./blockage { Blockage }
import ./buses { Route }
import ./display
import ./layout { Frame, grid }
import ./network { Buses, Crossover, DisplaySize, Line, Network, Stop, clock_text }
import ./notices { Notice }
import ./plan { LinePlan, Plan, Status, TwoTracks }
import ./rules
import ./single_track { SingleTrack }
import ./trains { Service, Turn }

pub fn page(
  frame: Frame,
  subway: Network,
  number: Int,
  plan: Plan,
  answers: [Blockage],
  stations: [Notice],
) -> Text {
  proved require every blocked in answers { rules.is_sound_plan(subway, blocked, plan) }
  proved require every notice in stations {
    notice.status == rules.status_of(subway, plan, notice.station)
  }

  var sections = List<Html>(), normal_lines = List<Text>()
  for at, line in subway.lines {
    if plan.lines[at].is_normal(line) {
      normal_lines.push(line.name)
    } else {
      sections.push(line_section(line, plan.lines[at], subway.buses))
    }
  }

  if not normal_lines.is_empty() {
    sections.push("<h2>Other lines</h2>\n<p>Normal service: {normal_lines.join(", ")}.</p>\n")
  }

  frame.page(layout.plan_title(number), """
    <p><strong>{summary(subway, plan)}</strong></p>
    <p>First check that your blockage is <a href="#blockages">one that this plan answers</a>.</p>
    {sections}<h2>Stations</h2>
    <p>The same messages, with a row for each station: <a href="./{layout.messages_file(number)}">{layout.messages_file(number)}</a></p>
    {station_table(stations)}<h2 id="blockages">Blockages that this plan answers</h2>
    {grid(["Line", "Blocked", "Power"], answers.map(blockage => blockage_row(subway, plan, blockage)))}
    """)
}

pub fn summary(subway: Network, plan: Plan) -> Text {
  var sentences = List<Text>()
  for at, line in subway.lines {
    if not plan.lines[at].is_normal(line) { sentences.push(line_summary(line, plan.lines[at])) }
  }

  sentences.join(" ")
}

fn line_summary(line: Line, plan: LinePlan) -> Text {
  match plan {
    :two_tracks(running) => {
      gaps = running.gaps(line).map(((from, to)) => notices.between(line, from, to))
      "{line.name} line: no trains {gaps.join(" or ")}."
    }
    :one_track(single) => {
      stretch = notices.between(line, single.stretch.first, single.stretch.last)
      "{line.name} line: one track {stretch}, using {layout.track_text(line, single.open_track)}."
    }
  }
}

fn line_section(line: Line, plan: LinePlan, buses: Buses) -> Html {
  (trains, rest) = match plan {
    :two_tracks(running) => (two_track_trains(line, running), bus_part(line, running.routes, buses))
    :one_track(single) => (one_track_trains(line, single), one_track_part(line, single))
  }

  "<h2>{line.name} line</h2>\n{trains}{rest}"
}

// A service on two tracks counts on the spares at every stop that it calls at.
fn two_track_trains(line: Line, plan: TwoTracks) -> Html {
  if plan.services.is_empty() { return "<p>No trains can run.</p>\n" }
  rows = plan.services.map(service => {
    service_row(line, service, spares_at(line.stops[service.first.stop..=service.last.stop]))
  })

  train_table(line, rows, plan.trains_needed())
}

// A service on one track only counts on the spares that are outside the stretch.
fn one_track_trains(line: Line, single: SingleTrack) -> Html {
  stretch = single.stretch
  spares = spares_at(line.stops[..=stretch.first]) + spares_at(line.stops[stretch.last..])
  train_table(line, [service_row(line, single.service, spares)], single.service.trains)
}

fn spares_at(stops: [Stop]) -> List<Text> {
  stops.filter_map(stop => if stop.spares > 0 { "{stop.spares} at {stop.station}" } else { none })
}

fn train_table(line: Line, rows: [Html], trains: Int) -> Html {
  services = grid(["Trains run", "Every (min:sec)", "Trains", "Reverse at"], rows)
  "{services}<p>This takes {trains} of the line's {line.trains} trains. Hold the others.</p>\n"
}

fn bus_part(line: Line, routes: [Route], buses: Buses) -> Html {
  if routes.is_empty() {
    return "<p>No buses can run, as there's no bus stop on one side of the gap.</p>\n"
  }

  grid(
    ["Buses run", "Every (min:sec)", "Buses", "Calling at"],
    routes.map(route => route_row(line, route, buses)),
  )
}

fn one_track_part(line: Line, single: SingleTrack) -> Html {
  stretch = single.stretch
  first = crossover_text(line, stretch.first_crossing.stop, stretch.first_crossing.crossover)
  last = crossover_text(line, stretch.last_crossing.stop, stretch.last_crossing.crossover)
  margin = clock_text(single.margin)
  row: Html = """
    <tr><td>{notices.between(line, stretch.first, stretch.last)}</td><td>{layout.track_text(line, single.open_track)}</td><td>{margin}</td><td>{first}<br>{last}</td></tr>

    """

  """
    {grid(["One track", "Open track", "Margin (min:sec)", "Change tracks at"], [row])}<p>The two directions enter the single track in turn, half an interval apart. A train that's early waits for its direction's next turn. After a train leaves it, none may enter the other way for {margin}.</p>
    <p>No buses are needed.</p>

    """
}

fn service_row(line: Line, service: Service, spares: [Text]) -> Html {
  (first, last) = (service.first, service.last)
  var count = "{service.trains}"
  if not spares.is_empty() { count.add(" (spares: {spares.join(", ")})") }

  """
    <tr><td>{notices.between(line, first.stop, last.stop)}</td><td>{clock_text(service.interval)}</td><td>{count}</td><td>{turn_text(line, first)}<br>{turn_text(line, last)}</td></tr>

    """
}

fn turn_text(line: Line, turn: Turn) -> Text {
  "{crossover_text(line, turn.stop, turn.crossover)}, {clock_text(turn.crossover.turn)} to turn"
}

fn crossover_text(line: Line, stop: Int, crossover: Crossover) -> Text {
  place = match crossover.side {
    none => "in the station"
    some(:before) => "on the {line.station(stop - 1)} side"
    some(:after) => "on the {line.station(stop + 1)} side"
  }

  "{line.station(stop)}: crossover {place}"
}

fn route_row(line: Line, route: Route, buses: Buses) -> Html {
  calls = line.stops[route.first..route.last + 1].filter(stop => stop.has_bus_stop)
  """
    <tr><td>{notices.between(line, route.first, route.last)} ({clock_text(route.driving_time(line))} each way)</td><td>{clock_text(buses.interval)}</td><td>{route.buses_needed(line, buses)}</td><td>{calls.map(stop => stop.station).join(", ")}</td></tr>

    """
}

table status_text(status: Status) -> Str {
  :train  => "served by train"
  :bus    => "served by bus"
  :closed => "closed"
}

// Stations with the same message share a row, and those that are worst off come first.
fn station_table(stations: [Notice]) -> Html {
  var rows = List<Html>()
  for status in [Status.closed, Status.bus, Status.train] {
    var by_message = Map<Text, List<Html>>()
    for notice in stations {
      if notice.status != status { continue }
      by_message.get_or_insert(notice.message(), []).push("<div>{notice.station}</div>")
    }

    label: Html = "<span class='{status.name}'>{status_text(status)}</span>"
    for message, names in by_message {
      rows.push("<tr><td>{names}</td><td>{label}</td><td>{message}</td></tr>\n")
    }
  }

  grid(["Station", "Status", "Message"], rows)
}

fn blockage_row(subway: Network, plan: Plan, blockage: Blockage) -> Html {
  line = subway.lines[blockage.line]
  var place = layout.place_text(line, blockage.place)
  if blockage.only is some(track) { place.add(", only {layout.track_text(line, track)}") }

  terminals = plan.lines[blockage.line].terminals_needed(line, blockage.place)
  if not terminals.is_empty() {
    platforms: Str = if terminals.size == 1 { "platform" } else { "platforms" }
    names = terminals.map(stop => line.station(stop)).join(" and ")
    place.add(", with the {platforms} at {names} clear")
  }

  "<tr><td>{line.name}</td><td>{place}</td><td>{layout.power_text(subway, blockage)}</td></tr>\n"
}

pub fn messages(stations: [Notice], display_size: DisplaySize?) -> Text {
  var writer = csv.Writer.for_people(',')
  var headings: List<Text> = ["station", "status", "message"]
  if display_size is not none { headings.push("display") }
  writer.write_row(headings)
  for notice in stations {
    var row: List<Text> = [notice.station, notice.status.name, notice.message()]
    if display_size is some(size) { row.push(display.text_for(notice, size)) }
    writer.write_row(row)
  }

  "\u{feff}" + writer.take_text()  // Without this mark, Excel garbles letters such as é.
}
