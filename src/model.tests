// Checks whole playbooks of made-up networks against a slow model, which is written from README.md
// and calls none of the planning code.
import ./blockage { Blockage }
import ./network { Crossover, Line, Network, Side }
import ./plan { LinePlan }
import ./playbook { Playbook }
import ./samples { random_network }

fn numbers(from: Int, to: Int) -> List<Int> { List.filled_by(to - from, at => from + at) }

fn is_usable(subway: Network, blockage: Blockage, line: Int, tunnel: Int) -> Bool {
  tunnels = subway.lines[blockage.line].tunnels
  blocked = numbers(0, tunnels.size).filter(at => match blockage.place {
    :at(stop) => [at, at + 1].has(stop)
    :between(first, last) => numbers(first, last).has(at)
  })

  if line == blockage.line and blocked.has(tunnel) { return false }
  section = subway.lines[line].tunnels[tunnel].section
  blockage.power == :on or blocked.all(at => tunnels[at].section != section)
}

fn crossovers_for(line: Line, usable: [Bool], stop: Int, from: Side) -> List<Crossover> {
  line.stops[stop].crossovers.filter(crossover => {
    (crossover.from else from) == from
      and (crossover.side != :before or usable[stop - 1])
      and (crossover.side != :after or usable[stop])
  })
}

// Runs the timetable, and returns the fewest trains that are ever on a part of the round trip.
fn fewest_trains(line: Line, duration: Int) -> Int {
  counts = numbers(0, line.interval / 10).map(step => {
    var count = 0
    for _ in step * 10..duration by line.interval { count += 1 }
    count
  })

  counts.min() else panic("an interval has several steps")
}

fn trains_for(line: Line, first: Int, last: Int) -> Int {
  one_way = numbers(first, last).sum(at => Int(line.tunnels[at].run))
  spares = numbers(first, last + 1).sum(at => Int(line.stops[at].spares))
  if first == 0 and last == line.tunnels.size { return line.trains }
  if first == 0 {
    return spares + fewest_trains(line, one_way + line.first_turn + one_way)
  }

  if last == line.tunnels.size {
    return spares + fewest_trains(line, one_way + line.last_turn + one_way)
  }

  spares + fewest_trains(line, one_way) + fewest_trains(line, one_way)
}

// Tries every pair of stops, and keeps those that can have trains and lie within no longer pair.
fn pieces(line: Line, usable: [Bool]) -> List<(Int, Int)> {
  var possible = List<(Int, Int)>()
  for first in 0..line.stops.size {
    for last in first + 1..line.stops.size {
      if usable[first..last].has(false) or trains_for(line, first, last) == 0 { continue }
      if crossovers_for(line, usable, first, :after).is_empty() { continue }
      if crossovers_for(line, usable, last, :before).is_empty() { continue }
      possible.push((first, last))
    }
  }

  possible.filter(((first, last)) => possible.count(((a, b)) => a <= first and last <= b) == 1)
}

fn check_trains(line: Line, usable: [Bool], plan: LinePlan) {
  expect plan.services.map(service => (service.first.stop, service.last.stop))
    == pieces(line, usable)
  expect plan.services.sum(service => service.trains) <= line.trains
  for service in plan.services {
    (first, last) = (service.first, service.last)
    one_way = numbers(first.stop, last.stop).sum(at => Int(line.tunnels[at].run))
    round_trip = one_way + last.crossover.turn + one_way + first.crossover.turn
    available = trains_for(line, first.stop, last.stop)

    var interval = Int(line.interval)
    for (turn, from) in [(first, Side.after), (last, Side.before)] {
      choices = crossovers_for(line, usable, turn.stop, from)
      expect choices.has(turn.crossover)
      while choices.all(crossover => interval * crossover.berths < crossover.turn) { interval += 1 }
    }

    while available * interval < round_trip { interval += 30 - interval % 30 }

    expect service.interval == interval and service.trains <= available
    expect (service.trains - 1) * interval < round_trip <= service.trains * interval
  }
}

// A passenger can get from any station that has a bus stop to any other, and no bus only follows
// a train.
fn check_buses(line: Line, plan: LinePlan) {
  by_train = plan.services.map(service => numbers(service.first.stop, service.last.stop + 1))
  by_bus = plan.routes.map(
    route => numbers(route.first, route.last + 1).filter(at => line.stops[at].has_bus_stop)
  )
  for calls in by_bus {
    expect calls.size >= 2
    for at in 1..calls.size {
      expect not by_train.any(ride => ride.has(calls[at - 1]) and ride.has(calls[at]))
    }
  }

  bus_stops = numbers(0, line.stops.size).filter(at => line.stops[at].has_bus_stop)
  var reached = Set.of(bus_stops.first_items(1))
  rides = by_train + by_bus
  for _ in rides {
    for ride in rides {
      if ride.any(at => reached.has(at)) { reached.extend(ride) }
    }
  }

  expect bus_stops.all(at => reached.has(at))
}

test "every blockage's plan is the model's" (seed: u32) {
  set_time_limit(120s)
  subway = random_network(seed)
  book = Playbook(subway)
  for entry in book.entries {
    for number, line in subway.lines {
      usable =
        numbers(0, line.tunnels.size).map(at => is_usable(subway, entry.blockage, number, at))
      check_trains(line, usable, book.plans[entry.plan].lines[number])
    }
  }

  for each_plan in book.plans {
    for number, line in subway.lines { check_buses(line, each_plan.lines[number]) }
  }
}
