// Bridges the gaps between train services with replacement buses.
import ./network { Buses, Line }
import ./rules
import ./trains { Service }

// Buses that go back and forth between two stops, and call at each one between that has a bus stop.
pub data Route { first: Int, last: Int }

// A bus runs between two neighboring bus stops unless a train goes the whole way. So where the
// trains end at a station with no bus stop, the bus goes on to the next one that has one.
pub fn routes(line: Line, services: [Service]) -> List<Route> {
  claim rules.bridges_every_gap(line, services, result)

  var found = List<Route>(), previous: Int? = none
  for stop in 0..line.stops.size {
    invariant every route in found { rules.joins_bus_stops(line, route) }
    invariant if previous is some(from) { 0 <= from < stop and line.stops[from].has_bus_stop }
    invariant every earlier in 0..stop {
      if line.stops[earlier].has_bus_stop {
        previous is some(from)
          and earlier <= from
          and every tunnel in earlier..from { rules.is_crossed(services, found, tunnel) }
      }
    }

    if not line.stops[stop].has_bus_stop { continue }
    if previous is some(from) and not services.any(service => service.joins(from, stop)) {
      add_leg(edit found, from, stop)
    }

    previous = stop
  }

  found
}

// Extends the last route if it ends where this leg starts, so that nobody has to change buses.
fn add_leg(edit routes: List<Route>, from: Int, to: Int) {
  if routes.last()?.last == from {
    routes[routes.size - 1].last = to
  } else {
    routes.push(Route { first: from, last: to })
  }
}

pub fn Route.calls_at(self, line: Line, stop: Int) -> Bool {
  @first <= stop <= @last and line.stops[stop].has_bus_stop
}

pub fn Route.driving_time(self, line: Line) -> Int {
  line.tunnels[@first..@last].sum(tunnel => Int(tunnel.bus))
}

pub fn Route.buses_needed(self, line: Line, buses: Buses) -> Int {
  (2 * (@driving_time(line) + buses.turn)).ceil_div(buses.interval)
}
