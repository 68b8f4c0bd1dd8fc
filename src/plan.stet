// The answer to a blockage: what runs on each line.
import ./blockage { Blockage, Place }
import ./buses { Route }
import ./network { Line, Network, Track }
import ./rules
import ./single_track { SingleTrack }
import ./trains { Service }

pub data LinePlan { services: List<Service>, routes: List<Route>, one_track: SingleTrack? = none }

// It doesn't say what's blocked, so that blockages with the same answer have equal plans.
pub data Plan { lines: List<LinePlan> }

pub fn respond(subway: Network, blockage: Blockage) -> Plan {
  claim rules.is_sound_plan(subway, blockage, result)

  var lines = List<LinePlan>()
  for number in 0..subway.lines.size { lines.push(line_plan(subway, blockage, number)) }

  Plan { lines }
}

fn line_plan(subway: Network, blockage: Blockage, number: Int) -> LinePlan {
  claim rules.is_sound_line_plan(subway, blockage, number, result)

  line = subway.lines[number]
  open = blockage.open_tunnels(subway, number)
  if number == blockage.line and single_track.past(line, blockage, open) is some((track, service)) {
    return LinePlan { services: [service], routes: [], one_track: track }
  }

  services = trains.services(line, open)
  LinePlan { services, routes: buses.routes(line, services) }
}

pub type Status = train | bus | closed

pub fn LinePlan.status(self, line: Line, stop: Int) -> Status {
  claim result == rules.stop_status(line, self, stop)

  if @services.any(service => service.calls_at(stop)) { return :train }
  if @routes.any(route => route.calls_at(line, stop)) { return :bus }
  :closed
}

// The pairs of stops that have no trains between them, in order.
pub fn LinePlan.gaps(self, line: Line) -> List<(Int, Int)> {
  claim if rules.lie_along(line, @services) {
    rules.are_the_gaps(@services, result, line.tunnels.size)
  }

  var gaps = List<(Int, Int)>(), from = 0
  for at, service in @services {
    invariant from == if at == 0 { 0 } else { @services[at - 1].last.stop }
    invariant if rules.lie_along(line, @services) { rules.are_the_gaps(@services, gaps, from) }

    if service.first.stop > from { gaps.push((from, service.first.stop)) }
    from = service.last.stop
  }

  if from < line.tunnels.size { gaps.push((from, line.tunnels.size)) }
  gaps
}

pub fn LinePlan.is_normal(self, line: Line) -> Bool {
  @one_track is none and @gaps(line).is_empty()
}

// The platform that both directions use at this stop, or none if each has its own as usual.
pub fn LinePlan.shared_platform(self, stop: Int) -> Track? {
  single = try @one_track
  if single.stretch.first < stop < single.stretch.last { single.open_track } else { none }
}

// The terminals whose platforms have to be clear for this plan to answer a blockage of this place.
// Elsewhere, a blocked platform lies within a longer stretch, which has its own plan.
pub fn LinePlan.terminals_needed(self, line: Line, place: Place) -> List<Int> {
  :between(first, last) = place else return []
  if @one_track is none { return [] }
  [first, last].filter(stop => stop == 0 or stop == line.tunnels.size)
}

// Nobody is told that a line is running normally when it has lost track, or the other way around.
pub proof fn normal_means_untouched(
  subway: Network,
  blockage: Blockage,
  number: Int,
  plan: LinePlan,
) {
  require 0 <= number < subway.lines.size
  require rules.is_sound_line_plan(subway, blockage, number, plan)
  claim plan.is_normal(subway.lines[number])
    == not rules.usable_track(subway, blockage, number).has(false)

  if plan.one_track is not none {
    prove not rules.usable_track(subway, blockage, number)[blockage.place.first_stop()]
  } else if plan.gaps(subway.lines[number]).first() is some(gap) {
    prove not rules.runs_through(plan.services, gap.0, gap.0 + 1)
  }
}

pub fn LinePlan.trains_needed(self) -> Int { @services.sum(service => service.trains) }
