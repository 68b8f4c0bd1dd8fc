// Checks whole playbooks of made-up networks against a slow model, which is written from README.md
// and calls none of the planning code.
import ./blockage { Blockage }
import ./buses { Route }
import ./model_one_track
import ./network { Crossover, Line, Network, Side }
import ./plan { LinePlan, Plan, TwoTracks }
import ./playbook { Playbook }
import ./samples { numbers, random_network }
import ./trains { Service, Turn }

// These let a check treat both kinds of line plan alike.
pub fn services_of(plan: LinePlan) -> List<Service> {
  match plan {
    :two_tracks(running) => running.services
    :one_track(single) => [single.service]
  }
}

pub fn routes_of(plan: LinePlan) -> List<Route> {
  if plan is :two_tracks(running) { running.routes } else { [] }
}

pub fn blocked_tunnels(subway: Network, blockage: Blockage) -> List<Int> {
  numbers(0, subway.lines[blockage.line].tunnels.size).filter(at => match blockage.place {
    :at(stop) => [at, at + 1].has(stop)
    :between(first, last) => numbers(first, last).has(at)
  })
}

fn is_usable(subway: Network, blockage: Blockage, line: Int, tunnel: Int) -> Bool {
  tunnels = subway.lines[blockage.line].tunnels
  blocked = blocked_tunnels(subway, blockage)
  if line == blockage.line and blocked.has(tunnel) { return false }
  section = subway.lines[line].tunnels[tunnel].section
  blockage.power == :on or blocked.all(at => tunnels[at].section != section)
}

pub fn crossovers_for(line: Line, usable: [Bool], stop: Int, from: Side) -> List<Crossover> {
  line.stops[stop].crossovers.filter(crossover => {
    (crossover.from else from) == from
      and (crossover.side != :before or usable[stop - 1])
      and (crossover.side != :after or usable[stop])
  })
}

// Runs the timetable, and returns the fewest trains that are ever on a part of the round trip.
fn fewest_trains(line: Line, duration: Int) -> Int {
  counts = numbers(0, line.interval / 10).map(step => {
    var count = 0
    for _ in step * 10..duration by line.interval { count += 1 }
    count
  })

  counts.min() else panic("an interval has several steps")
}

fn trains_for(line: Line, first: Int, last: Int) -> Int {
  one_way = numbers(first, last).sum(at => Int(line.tunnels[at].run))
  spares = numbers(first, last + 1).sum(at => Int(line.stops[at].spares))
  if first == 0 and last == line.tunnels.size { return line.trains }
  if first == 0 {
    return spares + fewest_trains(line, one_way + line.first_turn + one_way)
  }

  if last == line.tunnels.size {
    return spares + fewest_trains(line, one_way + line.last_turn + one_way)
  }

  spares + fewest_trains(line, one_way) + fewest_trains(line, one_way)
}

// Tries every pair of stops, and keeps those that can have trains and lie within no longer pair.
fn pieces(line: Line, usable: [Bool]) -> List<(Int, Int)> {
  var possible = List<(Int, Int)>()
  for first in 0..line.stops.size {
    for last in first + 1..line.stops.size {
      if usable[first..last].has(false) or trains_for(line, first, last) == 0 { continue }
      if crossovers_for(line, usable, first, :after).is_empty() { continue }
      if crossovers_for(line, usable, last, :before).is_empty() { continue }
      possible.push((first, last))
    }
  }

  possible.filter(((first, last)) => possible.count(((a, b)) => a <= first and last <= b) == 1)
}

pub fn shortest_spacing(crossover: Crossover) -> Int {
  var spacing = 1
  while spacing * crossover.berths < crossover.turn { spacing += 1 }
  spacing
}

// Of services that are as good as each other, it takes the one whose crossovers are listed first.
fn service_on(line: Line, usable: [Bool], from: Int, to: Int) -> Service {
  var choices = List<Service>()
  for a in crossovers_for(line, usable, from, :after) {
    for b in crossovers_for(line, usable, to, :before) {
      choices.push(
        service_by(line, Turn { stop: from, crossover: a }, Turn { stop: to, crossover: b })
      )
    }
  }

  best_of(choices)
}

pub fn best_of(choices: [Service]) -> Service {
  quickest_first =
    choices.sorted_by(choice => choice.first.crossover.turn + choice.last.crossover.turn)
  quickest_first.sorted_by(choice => choice.interval)[0]
}

fn service_by(line: Line, first: Turn, last: Turn) -> Service {
  (from, to) = (first.stop, last.stop)
  one_way = numbers(from, to).sum(at => Int(line.tunnels[at].run))
  round_trip = one_way + last.crossover.turn + one_way + first.crossover.turn
  available = trains_for(line, from, to)

  var interval = Int(line.interval), trains = 0
  for turn in [first, last] { interval = max(interval, shortest_spacing(turn.crossover)) }
  while available * interval < round_trip { interval += 30 - interval % 30 }
  while trains * interval < round_trip { trains += 1 }

  Service { first, last, interval, trains }
}

// A tunnel has buses if there's a bus stop on each side of it, and no train joins the nearest two.
fn has_buses(line: Line, services: [Service], tunnel: Int) -> Bool {
  bus_stops = numbers(0, line.stops.size).filter(at => line.stops[at].has_bus_stop)
  from = bus_stops.last_where(at => at <= tunnel) else return false
  to = bus_stops.first_where(at => at > tunnel) else return false
  services.all(service => from < service.first.stop or service.last.stop < to)
}

// Each longest run of tunnels that pass the test, as the stops at its two ends.
pub fn stretches(line: Line, passes: fn(Int) -> Bool) -> List<(Int, Int)> {
  flags = numbers(0, line.tunnels.size).map(tunnel => passes(tunnel))
  stops = numbers(0, line.stops.size)
  starts = stops.filter(at => flags.get(at - 1) != true and flags.get(at) == true)
  ends = stops.filter(at => flags.get(at - 1) == true and flags.get(at) != true)
  numbers(0, starts.size).map(at => (starts[at], ends[at]))
}

pub fn answer(subway: Network, blockage: Blockage) -> Plan {
  var lines = List<LinePlan>()
  for number, line in subway.lines {
    usable = numbers(0, line.tunnels.size).map(at => is_usable(subway, blockage, number, at))
    if number == blockage.line and model_one_track.answer(line, blockage, usable) is some(shared) {
      lines.push(shared)
      continue
    }

    services = pieces(line, usable).map(((from, to)) => service_on(line, usable, from, to))
    bridged = stretches(line, tunnel => has_buses(line, services, tunnel))
    routes = bridged.map(((first, last)) => Route { first, last })
    lines.push(:two_tracks(TwoTracks { services, routes }))
  }

  Plan { lines }
}

fn check_fleet(line: Line, plan: LinePlan) {
  expect services_of(plan).sum(service => service.trains) <= line.trains
  for service in services_of(plan) {
    expect service.trains <= trains_for(line, service.first.stop, service.last.stop)
  }
}

// A passenger can get from any station that has a bus stop to any other, and no bus only follows
// a train.
fn check_buses(line: Line, plan: LinePlan) {
  by_train = services_of(plan).map(service => numbers(service.first.stop, service.last.stop + 1))
  by_bus = routes_of(plan)
    .map(route => numbers(route.first, route.last + 1).filter(at => line.stops[at].has_bus_stop))
  for calls in by_bus {
    expect calls.size >= 2
    for at in 1..calls.size {
      expect not by_train.any(ride => ride.has(calls[at - 1]) and ride.has(calls[at]))
    }
  }

  bus_stops = numbers(0, line.stops.size).filter(at => line.stops[at].has_bus_stop)
  var reached = Set.of(bus_stops.first_items(1))
  rides = by_train + by_bus
  for _ in rides {
    for ride in rides {
      if ride.any(at => reached.has(at)) { reached.extend(ride) }
    }
  }

  expect bus_stops.all(at => reached.has(at))
}

test "every blockage's plan is the model's" (seed: u32) {
  set_time_limit(120s)
  subway = random_network(seed)
  book = Playbook(subway)
  for entry in book.entries {
    expect book.plans[entry.plan] == answer(subway, entry.blockage)
  }

  for each_plan in book.plans {
    for number, line in subway.lines {
      check_fleet(line, each_plan.lines[number])
      check_buses(line, each_plan.lines[number])
    }
  }
}

// A kind of plan that the made-up networks never have is one that the model never checks.
test "the made-up networks have the plans that are easiest to get wrong" {
  var seen = Set<Text>()
  for seed in 0..100 {
    book = Playbook(random_network(u32(seed)))
    for each_plan in book.plans {
      for number, line in book.subway.lines { seen.extend(oddities(line, each_plan.lines[number])) }
    }
  }

  expect seen.keys().sorted() == [
    "a bus that skips a station",
    "a gap with no buses",
    "a piece that's cut off at both ends",
    "a single track that ends in a tunnel",
    "a single track that's short of trains",
    "a single track with a spare inside",
    "a terminal's crossover in the tunnel",
    "a turn beyond the platform",
    "a turn short of the platform",
    "three services",
    "two bus routes",
  ]
}

fn oddities(line: Line, plan: LinePlan) -> List<Text> {
  var found = List<Text>()
  if services_of(plan).size >= 3 { found.push("three services") }
  if routes_of(plan).size >= 2 { found.push("two bus routes") }
  if routes_of(plan).is_empty() and services_of(plan).size >= 2 {
    found.push("a gap with no buses")
  }

  if routes_of(plan)
      .any(route => line.stops[route.first..route.last].any(stop => not stop.has_bus_stop)) {
    found.push("a bus that skips a station")
  }

  if plan is :one_track(single) {
    found.extend(model_one_track.oddities(line, single, single.service))
  }

  for service in services_of(plan) {
    (first, last) = (service.first, service.last)
    if first.stop > 0 and last.stop < line.tunnels.size {
      found.push("a piece that's cut off at both ends")
    }

    if first.stop == 0 and first.crossover.side == :after {
      found.push("a terminal's crossover in the tunnel")
    }

    if first.crossover.side == :before { found.push("a turn beyond the platform") }
    if last.crossover.side == :before { found.push("a turn short of the platform") }
  }

  found
}
