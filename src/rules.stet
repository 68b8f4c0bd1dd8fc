// The terms that the claims use, taken from SPEC.md and NOTES.md. None of this runs, and it calls
// none of the planning code, so that one slip can't change both.
import ./blockage { Blockage, Place }
import ./buses { Route }
import ./network { Crossover, Line, Network, Side }
import ./plan { LinePlan, Plan, Status, TwoTracks }
import ./single_track_rules
import ./trains { Service, Turn }

pub spec fn is_on(line: Line, place: Place) -> Bool {
  match place {
    :at(stop) => 0 <= stop < line.stops.size
    :between(first, last) => 0 <= first < last < line.stops.size
  }
}

// One track alone may be blocked if the line can share the other, and the power stays on.
pub spec fn can_happen(line: Line, blockage: Blockage) -> Bool {
  is_on(line, blockage.place)
    and (blockage.only is none or (line.sharing is not none and blockage.power == :on))
}

pub spec fn is_possible(subway: Network, blockage: Blockage) -> Bool {
  subway.lines.get(blockage.line) is some(line) and can_happen(line, blockage)
}

pub spec fn is_blocked(blockage: Blockage, line: Int, tunnel: Int) -> Bool {
  if blockage.line != line { return false }
  match blockage.place {
    :at(stop) => tunnel == stop or tunnel + 1 == stop
    :between(first, last) => first <= tunnel and tunnel + 1 <= last
  }
}

pub spec fn is_switched_off(subway: Network, blockage: Blockage, section: Text) -> Bool {
  line = subway.lines.get(blockage.line) else return false
  blockage.power == :off and any tunnel in 0..line.tunnels.size {
    is_blocked(blockage, blockage.line, tunnel) and line.tunnels[tunnel].section == section
  }
}

// A flag for each of the line's tunnels, which is set just if it's neither blocked nor unpowered.
pub spec fn usable_track(subway: Network, blockage: Blockage, line: Int) -> [Bool] {
  tunnels = subway.lines.get(line)?.tunnels else return []
  range_list(0, tunnels.size).map(tunnel => {
    not is_blocked(blockage, line, tunnel)
      and not is_switched_off(subway, blockage, tunnels[tunnel].section)
  })
}

// It takes trains that come from this side, and they don't enter a closed tunnel to use it.
pub spec fn may_use(crossover: Crossover, open: [Bool], stop: Int, from: Side) -> Bool {
  is_clear = match crossover.side {
    none => true
    some(:before) => open.get(stop - 1) == true
    some(:after) => open.get(stop) == true
  }

  (crossover.from is none or crossover.from == from) and is_clear
}

pub spec fn may_reverse(line: Line, open: [Bool], turn: Turn, from: Side) -> Bool {
  stop = line.stops.get(turn.stop) else return false
  stop.crossovers.has(turn.crossover) and may_use(turn.crossover, open, turn.stop, from)
}

pub spec fn keeps_to_the_layout(line: Line, open: [Bool], service: Service) -> Bool {
  0 <= service.first.stop < service.last.stop <= open.size
    and (every tunnel in service.first.stop..service.last.stop { open[tunnel] })
    and may_reverse(line, open, service.first, :after)
    and may_reverse(line, open, service.last, :before)
}

// The time from the line's first stop to this one.
pub spec fn time_to(line: Line, stop: Int) -> Int {
  line.tunnels[..stop.clamp(0, line.tunnels.size)].sum(tunnel => Int(tunnel.run))
}

pub spec fn round_trip(line: Line, service: Service) -> Int {
  one_way = time_to(line, service.last.stop) - time_to(line, service.first.stop)
  2 * one_way + service.first.crossover.turn + service.last.crossover.turn
}

// Each train is back in time for its next trip, and has left each crossover before it's needed.
pub spec fn can_keep_its_interval(line: Line, service: Service) -> Bool {
  (first, last) = (service.first.crossover, service.last.crossover)
  service.trains >= 1
    and service.trains * service.interval >= round_trip(line, service)
    and service.interval * first.berths >= first.turn
    and service.interval * last.berths >= last.turn
    and service.interval >= line.interval
}

// The trains that a piece of line may count on: its spares, and one for each whole interval that
// normal service spends on it at a stretch. timetable.stet proves that they're really there.
pub spec fn sure_trains(line: Line, first: Int, last: Int) -> Int {
  one_way = time_to(line, last) - time_to(line, first)
  running = if first == 0 and last == line.tunnels.size {
    (2 * one_way + line.first_turn + line.last_turn).ceil_div(line.interval)
  } else if first == 0 {
    (2 * one_way + line.first_turn) / line.interval
  } else if last == line.tunnels.size {
    (2 * one_way + line.last_turn) / line.interval
  } else {
    2 * (one_way / line.interval)
  }

  running + spares_at(line, first, last)
}

pub spec fn spares_at(line: Line, first: Int, last: Int) -> Int {
  if not (0 <= first <= last < line.stops.size) { return 0 }
  line.stops[first..last + 1].sum(stop => Int(stop.spares))
}

pub spec fn has_its_trains(line: Line, service: Service) -> Bool {
  service.trains <= sure_trains(line, service.first.stop, service.last.stop)
}

// No two services share a station, so each has its crossovers to itself.
pub spec fn are_apart(services: [Service]) -> Bool {
  every later in 0..services.size {
    every earlier in 0..later { services[earlier].last.stop < services[later].first.stop }
  }
}

pub spec fn are_sound_services(line: Line, open: [Bool], services: [Service]) -> Bool {
  (every service in services {
    keeps_to_the_layout(line, open, service) and can_keep_its_interval(line, service)
  })
    and (every service in services { has_its_trains(line, service) })
    and are_apart(services)
    and services.sum(service => service.trains) <= line.trains
}

pub spec fn can_reverse_at(line: Line, open: [Bool], stop: Int, from: Side) -> Bool {
  crossovers = line.stops.get(stop)?.crossovers else return false
  any crossover in crossovers { may_use(crossover, open, stop, from) }
}

// The track between these stops is open, and it has a crossover at each end and a train to run.
pub spec fn could_have_trains(line: Line, open: [Bool], first: Int, last: Int) -> Bool {
  0 <= first < last <= open.size
    and (every tunnel in first..last { open[tunnel] })
    and can_reverse_at(line, open, first, :after)
    and can_reverse_at(line, open, last, :before)
    and sure_trains(line, first, last) >= 1
}

pub spec fn runs_through(services: [Service], first: Int, last: Int) -> Bool {
  any service in services { service.first.stop <= first and last <= service.last.stop }
}

pub spec fn runs_wherever_it_can(line: Line, open: [Bool], services: [Service]) -> Bool {
  every first in 0..line.stops.size {
    every last in 0..line.stops.size {
      if could_have_trains(line, open, first, last) { runs_through(services, first, last) }
    }
  }
}

// By these two crossovers, one end couldn't turn trains a second more often than this, or the piece
// hasn't the trains to run 30 seconds more often.
pub spec fn cannot_beat(line: Line, first: Turn, last: Turn, interval: Int) -> Bool {
  one_way = time_to(line, last.stop) - time_to(line, first.stop)
  (interval - 1) * first.crossover.berths < first.crossover.turn
    or (interval - 1) * last.crossover.berths < last.crossover.turn
    or sure_trains(line, first.stop, last.stop) * (interval - 30)
      < 2 * one_way + first.crossover.turn + last.crossover.turn
}

// It runs at the normal interval, or no choice of crossovers at its two ends would do better.
pub spec fn runs_as_often_as_it_can(line: Line, open: [Bool], service: Service) -> Bool {
  service.interval == line.interval or every first: Turn {
    every last: Turn {
      if first.stop == service.first.stop
          and last.stop == service.last.stop
          and may_reverse(line, open, first, :after)
          and may_reverse(line, open, last, :before) {
        cannot_beat(line, first, last, service.interval)
      }
    }
  }
}

// A line that has lost no track runs from end to end, at its normal interval.
pub spec fn is_left_alone(line: Line, open: [Bool], services: [Service]) -> Bool {
  open.has(false) or any service in services {
    service.first.stop == 0
      and service.last.stop == line.tunnels.size
      and service.interval == line.interval
  }
}

pub spec fn are_full_services(line: Line, open: [Bool], services: [Service]) -> Bool {
  runs_wherever_it_can(line, open, services)
    and (every service in services { runs_as_often_as_it_can(line, open, service) })
    and is_left_alone(line, open, services)
}

pub spec fn joins_bus_stops(line: Line, route: Route) -> Bool {
  0 <= route.first < route.last < line.stops.size
    and line.stops[route.first].has_bus_stop
    and line.stops[route.last].has_bus_stop
}

pub spec fn is_crossed(services: [Service], routes: [Route], tunnel: Int) -> Bool {
  (any service in services { service.first.stop <= tunnel < service.last.stop })
    or (any route in routes { route.first <= tunnel < route.last })
}

// A train or a bus covers each part of the way between any two stations that buses can reach.
pub spec fn bridges_every_gap(line: Line, services: [Service], routes: [Route]) -> Bool {
  (every route in routes { joins_bus_stops(line, route) }) and every from in 0..line.stops.size {
    every to in from..line.stops.size {
      if line.stops[from].has_bus_stop and line.stops[to].has_bus_stop {
        every tunnel in from..to { is_crossed(services, routes, tunnel) }
      }
    }
  }
}

pub spec fn is_sound_line_plan(
  subway: Network,
  blockage: Blockage,
  number: Int,
  plan: LinePlan,
) -> Bool {
  line = subway.lines.get(number) else return false
  open = usable_track(subway, blockage, number)
  match plan {
    :two_tracks(running) => are_sound_services(line, open, running.services)
      and are_full_services(line, open, running.services)
      and bridges_every_gap(line, running.services, running.routes)
      and (number != blockage.line or single_track_rules.closes_both(line, blockage, open))
    :one_track(single) =>
      number == blockage.line and single_track_rules.is_sound(line, blockage, open, single)
  }
}

pub spec fn is_sound_plan(subway: Network, blockage: Blockage, plan: Plan) -> Bool {
  plan.lines.size == subway.lines.size and every number in 0..plan.lines.size {
    is_sound_line_plan(subway, blockage, number, plan.lines[number])
  }
}

// Every sound plan's services are like this.
pub spec fn lie_along(line: Line, services: [Service]) -> Bool {
  are_apart(services) and every service in services {
    0 <= service.first.stop < service.last.stop <= line.tunnels.size
  }
}

// Each of the first `count` tunnels is in a gap just if no train runs through it.
pub spec fn are_the_gaps(services: [Service], gaps: [(Int, Int)], count: Int) -> Bool {
  (every gap in gaps { 0 <= gap.0 < gap.1 <= count }) and every tunnel in 0..count {
    (any gap in gaps { gap.0 <= tunnel < gap.1 }) != runs_through(services, tunnel, tunnel + 1)
  }
}

pub spec fn stop_status(line: Line, plan: LinePlan, stop: Int) -> Status {
  match plan {
    :two_tracks(running) => two_track_status(line, running, stop)
    :one_track(single) => if single.service.first.stop <= stop <= single.service.last.stop {
      :train
    } else {
      :closed
    }
  }
}

pub spec fn two_track_status(line: Line, plan: TwoTracks, stop: Int) -> Status {
  has_train = any service in plan.services { service.first.stop <= stop <= service.last.stop }
  is_on_route = any route in plan.routes { route.first <= stop <= route.last }
  if has_train { return :train }
  if is_on_route and line.stops.get(stop)?.has_bus_stop == true { :bus } else { :closed }
}

pub spec fn are_all_closed(line: Line, plan: TwoTracks, from: Int, to: Int) -> Bool {
  every stop in from..to { two_track_status(line, plan, stop) == :closed }
}

pub spec fn line_offers(line: Line, plan: LinePlan, station: Text, status: Status) -> Bool {
  any stop in 0..line.stops.size {
    line.stops[stop].station == station and stop_status(line, plan, stop) == status
  }
}

pub spec fn is_offered(subway: Network, plan: Plan, station: Text, status: Status) -> Bool {
  plan.lines.size == subway.lines.size and any number in 0..subway.lines.size {
    line_offers(subway.lines[number], plan.lines[number], station, status)
  }
}

pub spec fn status_of(subway: Network, plan: Plan, station: Text) -> Status {
  if is_offered(subway, plan, station, :train) { return :train }
  if is_offered(subway, plan, station, :bus) { :bus } else { :closed }
}

pub spec fn words_for(status: Status) -> Str {
  match status {
    :train => "Trains are running from this station."
    :bus => "No trains are running from this station. Replacement buses stop here."
    :closed => "This station is closed."
  }
}
