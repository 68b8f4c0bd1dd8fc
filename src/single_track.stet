// Keeps a line running past a blockage of one track, with both directions sharing the other.
import ./blockage { Blockage, Place }
import ./network { Crossover, Line, Sharing, Track, running_time, spare_trains }
import ./rules
import ./single_track_rules as terms { Working }
import ./trains { Service, Turn, interval_step }

// A crossover where trains change tracks, and the stop that it's listed under.
pub data Crossing { stop: Int, crossover: Crossover }

// It lies between these two stops, which are the same one if it's within a station.
fn Crossing.first_stop(self) -> Int {
  if @crossover.side == :before { @stop - 1 } else { @stop }
}

fn Crossing.last_stop(self) -> Int {
  if @crossover.side == :after { @stop + 1 } else { @stop }
}

// The part of a line that has one track. The stops at its two ends are outside it, and have both.
pub data Stretch { first: Int, last: Int, first_crossing: Crossing, last_crossing: Crossing }

fn Stretch.time(self, line: Line) -> Int { running_time(line.tunnels[@first..@last]) }

// A service from terminal to terminal, whose two directions use the open track along the stretch.
pub data SingleTrack { service: Service, stretch: Stretch, open_track: Track, margin: Int }

// The platform that both directions use at this stop, or none if each has its own as usual.
pub fn SingleTrack.shared_platform(self, stop: Int) -> Track? {
  if @stretch.first < stop < @stretch.last { @open_track } else { none }
}

// Returns how trains pass a blockage on this line, or none if it has to close both tracks.
pub fn past(line: Line, blocked: Blockage, open: [Bool]) -> SingleTrack? {
  require open.size == line.tunnels.size
  claim match result {
    some(single) => terms.is_sound(line, blocked, open, single)
    none => terms.closes_both(line, blocked, open)
  }

  if blocked.power == :off { return none }
  (closed, sharing) = (try blocked.only, try line.sharing)
  stretch = try shortest_stretch(line, blocked.place)
  service = try through_service(line, sharing, open, stretch)
  SingleTrack { service, stretch, open_track: closed.other(), margin: sharing.margin }
}

// Of crossovers that give the same stretch, it takes the one that's listed first.
fn shortest_stretch(line: Line, place: Place) -> Stretch? {
  require place.clear_stops().0 < place.clear_stops().1
  claim match result {
    some(stretch) => terms.is_shortest(line, place, stretch)
    none => every stretch: Stretch { not terms.holds(line, place, stretch) }
  }

  (before, after) = place.clear_stops()
  usable = crossings(line)
  earlier = usable.filter(crossing => crossing.last_stop() <= before)
  later = usable.filter(crossing => crossing.first_stop() >= after)
  first_crossing = try earlier.max_by(crossing => crossing.first_stop())
  last_crossing = try later.min_by(crossing => crossing.last_stop())
  (first, last) = (first_crossing.first_stop(), last_crossing.last_stop())
  Stretch { first, last, first_crossing, last_crossing }
}

// The line's crossovers that take trains from both sides, in the order that they're listed.
fn crossings(line: Line) -> List<Crossing> {
  claim every crossing: Crossing { result.has(crossing) == terms.may_cross(line, crossing) }

  var found = List<Crossing>()
  for at, stop in line.stops {
    for done, crossover in stop.crossovers {
      invariant every crossing: Crossing {
        found.has(crossing)
          == (terms.may_cross(line, crossing)
            and (crossing.stop < at
              or (crossing.stop == at and stop.crossovers[..done].has(crossing.crossover))))
      }

      crossing = Crossing { stop: at, crossover }
      is_on_line = crossing.first_stop() >= 0 and crossing.last_stop() < line.stops.size
      if crossover.from is none and is_on_line { found.push(crossing) }
    }
  }

  found
}

// Returns the best service from terminal to terminal, or none if none is within the line's limit.
// `open` says for each tunnel whether both its tracks are.
fn through_service(line: Line, sharing: Sharing, open: [Bool], stretch: Stretch) -> Service? {
  proved require 0 <= stretch.first < stretch.last <= line.tunnels.size
  proved require open.size == line.tunnels.size
  claim if result is some(service) {
    terms.turn_at_terminals(line, open, service.first, service.last)
      and fits(line, sharing, stretch, service)
  }

  claim terms.none_below(
    line,
    open,
    stretch.first,
    stretch.last,
    sharing.margin,
    result?.interval else sharing.longest_interval + 1,
  )

  firsts = trains.turns_at(line, open, 0, :after)
  lasts = trains.turns_at(line, open, line.tunnels.size, :before)
  trains.best_of(one_track_choices(line, sharing, stretch, firsts, lasts))
}

// Returns a service for each pair of ways to turn that gives one within the line's limit.
fn one_track_choices(
  line: Line,
  sharing: Sharing,
  stretch: Stretch,
  firsts: [Turn],
  lasts: [Turn],
) -> List<Service> {
  proved require 0 <= stretch.first < stretch.last <= line.tunnels.size
  claim every service in result {
    firsts.has(service.first) and lasts.has(service.last) and fits(line, sharing, stretch, service)
  }

  claim every first in firsts {
    every last in lasts { was_tried(line, sharing, stretch, first, last, result) }
  }

  var found = List<Service>()
  for first in firsts {
    for last in lasts {
      if one_track_service(line, sharing, stretch, first, last) is some(service) {
        found.push(service)
      }
    }
  }

  found
}

spec fn fits(line: Line, sharing: Sharing, stretch: Stretch, service: Service) -> Bool {
  terms.is_timetabled(line, stretch.first, stretch.last, sharing.margin, service)
    and service.interval <= sharing.longest_interval
}

// These two ways to turn give no interval within the limit, or none below one of these services'.
spec fn was_tried(
  line: Line,
  sharing: Sharing,
  stretch: Stretch,
  first: Turn,
  last: Turn,
  found: [Service],
) -> Bool {
  working = Working { from: stretch.first, to: stretch.last, margin: sharing.margin, first, last }
  terms.fails_below(line, working, sharing.longest_interval + 1)
    or any service in found { terms.fails_below(line, working, service.interval) }
}

// Runs as often as the single track, these crossovers and the trains allow.
fn one_track_service(
  line: Line,
  sharing: Sharing,
  stretch: Stretch,
  first: Turn,
  last: Turn,
) -> Service? {
  proved require 0 <= stretch.first < stretch.last <= line.tunnels.size
  spec working = Working {
    from: stretch.first,
    to: stretch.last,
    margin: sharing.margin,
    first,
    last,
  }

  claim if result is some(service) {
    service.first == first and service.last == last and fits(line, sharing, stretch, service)
  }

  claim terms.fails_below(line, working, result?.interval else sharing.longest_interval + 1)

  available = trains_for_one_track(line, stretch)
  on_one_track = stretch.time(line)
  turning = max(first.crossover.spacing(), last.crossover.spacing())
  least = max(max(Int(line.interval), turning), 2 * (on_one_track + sharing.margin))
  first_loop = on_one_track + 2 * running_time(line.tunnels[..stretch.first]) + first.crossover.turn
  last_loop = on_one_track + 2 * running_time(line.tunnels[stretch.last..]) + last.crossover.turn
  prove first_loop == terms.by_first_terminal(line, working)
  prove last_loop == terms.by_last_terminal(line, working)
  prove every other: Int { terms.allows(line, working, other) == (other >= least) }

  var interval = least
  while interval <= sharing.longest_interval {
    invariant interval == least or (interval > least and interval % 30 == 0)
    invariant terms.fails_below(line, working, interval)

    needed = missed_turns(first_loop, interval) + missed_turns(last_loop, interval) + 1
    proof fewest_trains(line, working, interval, needed, available)
    proof fewest_trains(line, working, interval, needed, needed)
    proof fewest_trains(line, working, interval, needed, needed - 1)
    if needed <= available { return Service { first, last, interval, trains: needed } }
    interval = (interval + 1).round_up(interval_step)
  }

  none
}

// A train that enters the single track is ready to enter it the other way `time` later. That way's
// turns begin half an interval after it entered, and this many of them go by before it's ready. So
// its round trip lasts an interval for each turn that it misses at either end, and one more.
fn missed_turns(time: Int, interval: Int) -> Int { (2 * time + interval - 1) / (2 * interval) }

// Nothing counts on a spare inside the stretch, or on a train that may be on its closed track.
fn trains_for_one_track(line: Line, stretch: Stretch) -> Int {
  proved require 0 <= stretch.first < stretch.last <= line.tunnels.size
  claim result == terms.trains_left(line, stretch.first, stretch.last)

  inside = spare_trains(line.stops[stretch.first + 1..stretch.last])
  caught = stretch.time(line).ceil_div(line.interval)
  trains.trains_on_piece(line, 0, line.tunnels.size) - inside - caught
}

proof fn fewest_trains(line: Line, working: Working, interval: Int, needed: Int, count: Int) {
  spec (first_loop, last_loop) =
    (terms.by_first_terminal(line, working), terms.by_last_terminal(line, working))

  require interval >= 1, first_loop >= 1, last_loop >= 1
  require needed
    == (2 * first_loop + interval - 1) / (2 * interval)
      + (2 * last_loop + interval - 1) / (2 * interval)
      + 1

  claim terms.can_keep(line, working, interval, count) == (needed <= count)

  whole = (2 * first_loop + interval - 1) / (2 * interval)
  prove terms.is_in_time(first_loop, whole, interval)
}
