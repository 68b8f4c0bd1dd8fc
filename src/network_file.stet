// Reads a network file, and refuses one that doesn't describe a subway that could run.
import ./network {
  Berths, Buses, Crossover, DisplaySize, Line, LineProblem, Network, Sharing, Stop, Tunnel,
  clock_text,
}
import ./shared_track { Tracks }
import ./spellings { Spellings }
import ./statement { Mistake, Statement }

pub data NetworkFile {
  subway: Network,
  heading: Statement,  // The row that names the network, for a mistake that only the plans show.
}

pub fn read(text: Str) -> NetworkFile {
  statements = statements_in(text)
  heading = expected_at(statements, 0, :network)
  display = read_display(heading)
  buses = expected_at(statements, 1, :buses)
  _ = expected_at(statements, 2, :line)

  var reader = Reader {}, start = 2
  var subway = Network {
    name: heading.name,
    buses: Buses { interval: buses.time("every"), turn: buses.time("turn") },
    lines: [],
    display,
  }

  while start < statements.size {
    rest = statements[start + 1..]
    size = rest.find_where(next => next.keyword == :line) else rest.size
    subway.lines.push(reader.read_line(statements[start], rest[..size]))
    start += 1 + size
  }

  reader.tracks.check_expresses(subway.lines)
  NetworkFile { subway, heading }
}

fn statements_in(text: Str) -> List<Statement> {
  var statements = List<Statement>()
  for index, row in text.trim_prefix("\u{feff}").lines() {
    if statement.parse(index + 1, row) is some(parsed) { statements.push(parsed) }
  }

  statements
}

fn expected_at(statements: [Statement], at: Int, keyword: statement.Keyword) -> Statement {
  message = "expected {keyword.name}. A file has a network row, a buses row and then its lines"
  found = statements.get(at) else fail Mistake { row: statements.last()?.row else 1, message }
  if found.keyword != keyword { fail found.mistake(message) }
  found
}

fn read_display(heading: Statement) -> DisplaySize? {
  if not heading.has("display") { return none }
  heading.count("display", network.min_display)
}

// What earlier rows have said, which later ones have to agree with.
type Reader {
  line_names: Spellings = Spellings(),
  stations: Spellings = Spellings(),
  sections: Spellings = Spellings(),
  tracks: Tracks = Tracks(),
}

fn Reader.read_line(edit self, heading: Statement, body: [Statement]) -> Line {
  @line_names.add_line(heading)
  interval = heading.time("every")
  trains = heading.count("trains", 1)
  sharing = read_sharing(heading)
  var stops = List<Stop>(), tunnels = List<Tunnel>(), tunnel_rows = List<Statement>()
  for row in body {
    is_at_station = stops.size > tunnels.size
    match row.keyword {
      :station if is_at_station => fail row.mistake("two stations need a tunnel between them")
      :station => stops.push(@read_stop(row, stops))
      :crossover | :tunnel if not is_at_station => fail row.mistake("expected a station")
      :crossover => stops[stops.size - 1].crossovers.push(read_crossover(row))
      :tunnel => {
        tunnels.push(@read_tunnel(row))
        tunnel_rows.push(row)
      }
      :network | :buses | :line => fail row.mistake("there's already a {row.keyword.name} row")
    }
  }

  line = Line.new(heading.name, interval, trains, stops, tunnels, sharing) catch problem {
    fail heading.mistake(describe(problem))
  }

  check_terminals(heading, line)
  @tracks.add_line(line, tunnel_rows)
  line
}

fn read_sharing(heading: Statement) -> Sharing? {
  if not heading.has("single-track") and not heading.has("margin") { return none }
  Sharing { longest_interval: heading.time("single-track"), margin: heading.time("margin") }
}

fn Reader.read_stop(edit self, row: Statement, earlier: [Stop]) -> Stop {
  @stations.add_mention(row, row.name)
  if earlier.any(stop => stop.station == row.name) {
    fail row.mistake("{row.name} is on this line twice, but a line can't loop")
  }

  Stop {
    station: row.name,
    spares: if row.has("spares") { row.count("spares", 0) } else { 0 },
    has_bus_stop: row.yes_or_no("bus-stop", default: true),
  }
}

fn read_crossover(row: Statement) -> Crossover {
  berths: Berths = if row.has("berths") { row.count("berths", 1) } else { 1 }
  Crossover { turn: row.time("turn"), berths, side: row.side("side"), from: row.side("from") }
}

fn Reader.read_tunnel(edit self, row: Statement) -> Tunnel {
  section = row.text("power")
  @sections.add_mention(row, section)
  Tunnel { run: row.time("run"), bus: row.time("bus"), section }
}

fn check_terminals(heading: Statement, line: Line) {
  for (stop, outside) in [(0, network.Side.before), (line.tunnels.size, network.Side.after)] {
    if line.stops[stop].crossovers.any(crossover => crossover.side == outside) {
      fail heading.mistake(
        "there's no tunnel {outside.name} {line.station(stop)}, so leave out its crossover's side"
      )
    }
  }
}

fn describe(problem: LineProblem) -> Text {
  match problem {
    :too_short => "a line needs at least two stations, and has to end at one"
    :cannot_turn(terminal) => "the terminal {terminal} needs a crossover that can turn its trains"
    :turns_too_slowly(terminal, spacing) =>
      "the terminal {terminal} can only turn a train every {clock_text(spacing)}"
    :too_few_trains(running, spares) =>
      "too few trains: normal service takes {running}, and the stations' spares add {spares}"
  }
}
