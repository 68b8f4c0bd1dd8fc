// Networks for the other tests to use.
import random
import ./network { Buses, Count, Crossover, Line, Network, Seconds, Side, Stop, Tunnel }
import ./network_file

pub const riverton_file: [u8] = embed "../examples/riverton.txt"

pub fn riverton_text() -> Str { riverton_file.utf8() else panic("the example is text") }

pub fn riverton() -> Network { network_file.read(riverton_text()) }

// Makes up a network of up to three short lines, which meet at a hub and share some power sections.
// Every time in it is a multiple of 10 seconds.
pub fn random_network(seed: u32) -> Network {
  var rng = random.new(seed), lines = List<Line>()
  for number in 0..1 + rng.below(3) { lines.push(random_line(edit rng, "L{number}")) }
  Network { name: "Random", buses: Buses { interval: 300, turn: 120 }, lines }
}

fn random_line(edit rng: random.Rng, name: Str) -> Line {
  size = 2 + rng.below(7)
  hub = rng.below(size)
  interval: Seconds = 120 + 10 * rng.below(20)
  var stops = List<Stop>(), tunnels = List<Tunnel>(), section = 0
  for at in 0..size {
    var stop = Stop { station: if at == hub { "Hub" } else { "{name} {at}" } }
    stop.has_bus_stop = rng.below(4) > 0
    if rng.below(5) == 0 { stop.spares = 1 + rng.below(2) }
    if at == 0 or at == size - 1 {
      stop.crossovers.push(Crossover { turn: 60 + 10 * rng.below(19), berths: 2 })
    } else {
      for _ in 0..rng.below(3) { stop.crossovers.push(random_crossover(edit rng)) }
    }

    stops.push(stop)
    if at == 0 { continue }
    section += rng.below(2)
    power = if rng.below(6) == 0 { "Shared" } else { "{name} {section}" }
    tunnels.push(Tunnel { run: 30 + 10 * rng.below(30), bus: 300, section: power })
  }

  // The line gets as few trains as it can have, so that there's no slack to hide a mistake.
  var trains: Count = 1
  loop {
    return Line.new(name, interval, trains, stops, tunnels) catch :too_few_trains(_, _) {
      trains += 1
      continue
    }
  }
}

fn random_crossover(edit rng: random.Rng) -> Crossover {
  sides: List<Side?> = [none, none, :before, :after]
  Crossover {
    turn: 60 + 10 * rng.below(40),
    berths: 1 + rng.below(2),
    side: sides[rng.below(4)],
    from: sides[rng.below(4)],
  }
}
