// The answer to a blockage: what runs on each line.
import ./blockage { Blockage, Place }
import ./buses { Route }
import ./network { Line, Network }
import ./rules
import ./single_track { SingleTrack }
import ./trains { Service }

pub type LinePlan =
  | two_tracks(TwoTracks)   // Trains keep to their own tracks, and buses bridge any gaps.
  | one_track(SingleTrack)  // One service runs from end to end, and shares a track on the way.

pub data TwoTracks { services: List<Service>, routes: List<Route> }

// It doesn't say what's blocked, so that blockages with the same answer have equal plans.
pub data Plan { lines: List<LinePlan> }

pub fn respond(subway: Network, blockage: Blockage) -> Plan {
  claim rules.is_sound_plan(subway, blockage, result)

  var lines = List<LinePlan>()
  for number in 0..subway.lines.size { lines.push(line_plan(subway, blockage, number)) }

  Plan { lines }
}

fn line_plan(subway: Network, blockage: Blockage, number: Int) -> LinePlan {
  claim rules.is_sound_line_plan(subway, blockage, number, result)

  line = subway.lines[number]
  open = blockage.open_tunnels(subway, number)
  if number == blockage.line and single_track.past(line, blockage, open) is some(single) {
    return :one_track(single)
  }

  services = trains.services(line, open)
  :two_tracks(TwoTracks { services, routes: buses.routes(line, services) })
}

pub type Status = train | bus | closed

pub fn LinePlan.status(self, line: Line, stop: Int) -> Status {
  claim result == rules.stop_status(line, self, stop)

  match self {
    :two_tracks(running) => running.status(line, stop)
    :one_track(single) => if single.service.calls_at(stop) { :train } else { :closed }
  }
}

pub fn TwoTracks.status(self, line: Line, stop: Int) -> Status {
  claim result == rules.two_track_status(line, self, stop)

  if @services.any(service => service.calls_at(stop)) { return :train }
  if @routes.any(route => route.calls_at(line, stop)) { return :bus }
  :closed
}

// The pairs of stops that have no trains between them, in order.
pub fn TwoTracks.gaps(self, line: Line) -> List<(Int, Int)> {
  claim if rules.lie_along(line, @services) {
    rules.are_the_gaps(@services, result, line.tunnels.size)
  }

  var gaps = List<(Int, Int)>(), from = 0
  for at, service in @services {
    invariant from == if at == 0 { 0 } else { @services[at - 1].last.stop }
    invariant if rules.lie_along(line, @services) { rules.are_the_gaps(@services, gaps, from) }

    if service.first.stop > from { gaps.push((from, service.first.stop)) }
    from = service.last.stop
  }

  if from < line.tunnels.size { gaps.push((from, line.tunnels.size)) }
  gaps
}

pub fn TwoTracks.trains_needed(self) -> Int { @services.sum(service => service.trains) }

pub fn TwoTracks.is_normal(self, line: Line) -> Bool { @gaps(line).is_empty() }

pub fn LinePlan.is_normal(self, line: Line) -> Bool {
  self is :two_tracks(running) and running.is_normal(line)
}

// The terminals whose platforms have to be clear for this plan to answer a blockage of this place.
// Elsewhere, a blocked platform lies within a longer stretch, which has its own plan.
pub fn LinePlan.terminals_needed(self, line: Line, place: Place) -> List<Int> {
  :between(first, last) = place else return []
  if self is :two_tracks(_) { return [] }
  [first, last].filter(stop => stop == 0 or stop == line.tunnels.size)
}

// Nobody is told that a line is running normally when it has lost track, or the other way around.
pub proof fn normal_means_untouched(
  subway: Network,
  blockage: Blockage,
  number: Int,
  plan: LinePlan,
) {
  require 0 <= number < subway.lines.size
  require rules.is_sound_line_plan(subway, blockage, number, plan)
  claim plan.is_normal(subway.lines[number])
    == not rules.usable_track(subway, blockage, number).has(false)

  match plan {
    :two_tracks(running) => if running.gaps(subway.lines[number]).first() is some(gap) {
      prove not rules.runs_through(running.services, gap.0, gap.0 + 1)
    }
    :one_track(_) => {
      prove not rules.usable_track(subway, blockage, number)[blockage.place.first_stop()]
    }
  }
}
