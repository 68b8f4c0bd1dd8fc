// Networks for the other tests to use.
import random
import ./network {
  Buses, Count, Crossover, DisplaySize, Line, Network, Seconds, Sharing, Side, Stop, Tunnel,
  clock_text,
}
import ./network_file

pub const riverton_file: [u8] = embed "../examples/riverton.txt"

pub fn riverton_text() -> Str { riverton_file.utf8() else panic("the example is text") }

pub fn riverton() -> Network { network_file.read(riverton_text()).subway }

// The smallest network that's accepted.
pub const tiny: Str = """
  network Tiny
  buses every 5 turn 1
  line A every 5 trains 2
  station X
  crossover turn 2
  tunnel run 2 bus 5 power P
  station Y
  crossover turn 2
  """

// A line whose two directions may share one track.
pub const five_stations: Str = """
  network Tiny
  buses every 5 turn 3
  line Red every 4 trains 7 single-track 12 margin 1
  station A
  crossover turn 4
  tunnel run 3 bus 6 power P1
  station B
  crossover turn 4
  tunnel run 2 bus 5 power P2
  station C
  tunnel run 2 bus 5 power P2
  station D
  crossover turn 4
  tunnel run 3 bus 6 power P3
  station E
  crossover turn 4
  """

// Another such line, with a spare, a crossover in a tunnel and a station that has no bus stop.
pub const uneven_line: Str = """
  network N
  buses every 5 turn 3
  line Red every 4 trains 9 single-track 20 margin 1
  station A spares 1
  crossover turn 4
  tunnel run 3 bus 6 power P1
  station B
  crossover turn 4 side after
  tunnel run 2 bus 5 power P2
  station C bus-stop no
  tunnel run 2 bus 5 power P2
  station D
  crossover turn 6 berths 2

  """

pub fn line_through_central(name: Str, section: Str) -> Text {
  """
    line {name} every 5 trains 6
    station {name}1
    crossover turn 3
    tunnel run 2 bus 6 power {section}
    station Central
    tunnel run 2 bus 6 power {section}
    station {name}2
    crossover turn 3

    """
}

// Three lines that meet at Central, with small displays. Red and Blue share a power section.
pub fn three_lines() -> Text {
  "network N display 120\nbuses every 5 turn 3\n"
    + line_through_central("Red", "P")
    + line_through_central("Blue", "P")
    + line_through_central("Green", "G")
}

pub fn numbers(from: Int, to: Int) -> List<Int> { List.filled_by(to - from, at => from + at) }

// Some of these have to be quoted in a network file, escaped on a page or quoted in a CSV file.
// One has a full stop that ends no sentence.
const interchanges: List<Text> = ["St. Hub", "King's Cross", "Café <East>, P&R"]

// Makes up a network of up to three short lines, which meet at up to three stations and share some
// power sections. Every train's time in it is a multiple of 10 seconds.
pub fn random_network(seed: u32) -> Network {
  var rng = random.new(seed), lines = List<Line>()
  for number in 0..1 + rng.below(3) { lines.push(random_line(edit rng, "L{number}")) }
  buses = Buses { interval: 30 + rng.below(600), turn: 1 + rng.below(300) }
  display: DisplaySize? = if rng.below(3) == 0 { none } else { 120 + rng.below(200) }
  Network { name: "Random", buses, lines, display }
}

fn random_line(edit rng: random.Rng, name: Str) -> Line {
  size = 2 + rng.below(9)
  sharing = random_sharing(edit rng)

  // One track is mostly short of trains where normal service is sparse, and so has few to give it.
  is_sparse = sharing is not none and rng.below(2) == 0
  interval: Seconds = 50 + 10 * rng.below(if is_sparse { 90 } else { 27 })
  bus_stop_chance = if rng.below(4) == 0 { 0.3 } else { 0.75 }
  var stops = List<Stop>(), tunnels = List<Tunnel>(), section = 0
  for at in 0..size {
    interchange = interchanges[rng.below(interchanges.size)]
    meets_others = rng.below(2) == 0 and stops.all(stop => stop.station != interchange)
    var stop = Stop { station: if meets_others { interchange } else { "{name} {at}" } }
    stop.has_bus_stop = rng.chance(bus_stop_chance)
    if rng.below(5) == 0 { stop.spares = 1 + rng.below(2) }
    if at == 0 or at == size - 1 {
      stop.crossovers =
        terminal_crossovers(edit rng, if at == 0 { :after } else { :before }, interval)
    } else {
      for _ in 0..rng.below(4) { stop.crossovers.push(random_crossover(edit rng)) }
    }

    stops.push(stop)
    if at == 0 { continue }
    section += rng.below(2)
    power = if rng.below(5) == 0 { "Shared {rng.below(2)}" } else { "{name} {section}" }
    tunnels.push(Tunnel { run: 30 + 10 * rng.below(30), bus: 60 + rng.below(600), section: power })
  }

  // Most lines get as few trains as they can have, so that there's no slack to hide a mistake.
  var trains: Count = if rng.below(4) == 0 { 40 } else { 1 }
  loop {
    return Line.new(name, interval, trains, stops, tunnels, sharing) catch :too_few_trains(_, _) {
      trains += 1
      continue
    }
  }
}

fn random_sharing(edit rng: random.Rng) -> Sharing? {
  if rng.below(2) == 0 { return none }
  Sharing { longest_interval: 120 + 10 * rng.below(180), margin: 10 + 10 * rng.below(9) }
}

// Draws crossovers until one can turn the normal service, so a terminal may have useless ones too.
fn terminal_crossovers(edit rng: random.Rng, inside: Side, interval: Int) -> List<Crossover> {
  var crossovers = List<Crossover>()
  loop {
    crossover = random_crossover(edit rng)
    if (crossover.side else inside) != inside { continue }
    is_enough =
      (crossover.from else inside) == inside and crossover.turn <= interval * crossover.berths
    if is_enough or crossovers.size < 2 {
      crossovers.insert(rng.below(crossovers.size + 1), crossover)
    }

    if is_enough and rng.below(3) > 0 { return crossovers }
  }
}

fn random_crossover(edit rng: random.Rng) -> Crossover {
  sides: List<Side?> = [none, none, :before, :after]
  Crossover {
    turn: 60 + 10 * rng.below(40),
    berths: 1 + rng.below(3),
    side: sides[rng.below(4)],
    from: sides[rng.below(4)],
  }
}

// Writes a network as a planner would, in the format that README.md gives.
pub fn file_text(subway: Network) -> Text {
  var text = "network \"{subway.name}\""
  if subway.display is some(size) { text.add(" display {size}") }
  text.add(
    "\nbuses every {clock_text(subway.buses.interval)} turn {clock_text(subway.buses.turn)}\n"
  )
  for line in subway.lines {
    text.add("line \"{line.name}\" every {clock_text(line.interval)} trains {line.trains}")
    if line.sharing is some(sharing) {
      text.add(" single-track {clock_text(sharing.longest_interval)}")
      text.add(" margin {clock_text(sharing.margin)}")
    }

    text.add("\n")
    for at, stop in line.stops {
      text.add(stop_rows(stop))
      tunnel = line.tunnels.get(at) else break
      times = "run {clock_text(tunnel.run)} bus {clock_text(tunnel.bus)}"
      text.add("tunnel {times} power \"{tunnel.section}\" separate yes\n")
    }
  }

  text
}

fn stop_rows(stop: Stop) -> Text {
  var text = "station \"{stop.station}\""
  if stop.spares > 0 { text.add(" spares {stop.spares}") }
  if not stop.has_bus_stop { text.add(" bus-stop no") }
  for crossover in stop.crossovers {
    text.add("\ncrossover turn {clock_text(crossover.turn)}")
    if crossover.berths > 1 { text.add(" berths {crossover.berths}") }
    if crossover.side is some(side) { text.add(" side {side.name}") }
    if crossover.from is some(side) { text.add(" from {side.name}") }
  }

  text + "\n"
}
