// Keeps a line running past a blockage of one track, with both directions sharing the other.
import ./blockage { Blockage, Place }
import ./network { Crossover, Line, Sharing, Side, Track, running_time, spare_trains }
import ./trains { Service, Turn, interval_step }

// A crossover where trains change tracks, and the stop that it's listed under.
pub data Crossing { stop: Int, crossover: Crossover }

// It lies between these two stops, which are the same one if it's within a station.
fn Crossing.first_stop(self) -> Int {
  if @crossover.side == :before { @stop - 1 } else { @stop }
}

fn Crossing.last_stop(self) -> Int {
  if @crossover.side == :after { @stop + 1 } else { @stop }
}

// The part of a line that has one track. The stops at its two ends are outside it, and have both.
pub data Stretch { first: Int, last: Int, first_crossing: Crossing, last_crossing: Crossing }

fn Stretch.time(self, line: Line) -> Int { running_time(line.tunnels[@first..@last]) }

// Along the stretch, both directions use the `open` track.
pub data SingleTrack { stretch: Stretch, open: Track, margin: Int }

// Returns how trains pass a blockage on this line, or none if it has to close both tracks.
pub fn past(line: Line, blocked: Blockage, clear: [Bool]) -> (SingleTrack, Service)? {
  if blocked.power == :off { return none }
  (closed, sharing) = (try blocked.only, try line.sharing)
  stretch = try shortest_stretch(line, blocked.place)
  service = try through_service(line, sharing, clear, stretch)
  (SingleTrack { stretch, open: closed.other(), margin: sharing.margin }, service)
}

// Of crossovers that give the same stretch, it takes the one that's listed first.
fn shortest_stretch(line: Line, place: Place) -> Stretch? {
  (before, after) = place.clear_stops()
  usable = crossings(line)
  earlier = usable.filter(crossing => crossing.last_stop() <= before)
  later = usable.filter(crossing => crossing.first_stop() >= after)
  first_crossing = try earlier.max_by(crossing => crossing.first_stop())
  last_crossing = try later.min_by(crossing => crossing.last_stop())
  (first, last) = (first_crossing.first_stop(), last_crossing.last_stop())
  Stretch { first, last, first_crossing, last_crossing }
}

// The line's crossovers that take trains from both sides, in the order that they're listed.
fn crossings(line: Line) -> List<Crossing> {
  var found = List<Crossing>()
  for at, stop in line.stops {
    for crossover in stop.crossovers {
      crossing = Crossing { stop: at, crossover }
      is_on_line = crossing.first_stop() >= 0 and crossing.last_stop() < line.stops.size
      if crossover.from is none and is_on_line { found.push(crossing) }
    }
  }

  found
}

// Returns the best service from terminal to terminal, or none if none is within the line's limit.
// `clear` says for each tunnel whether both its tracks are.
fn through_service(line: Line, sharing: Sharing, clear: [Bool], stretch: Stretch) -> Service? {
  lasts = terminal_turns(line, clear, :before)
  var choices = List<Service>()
  for first in terminal_turns(line, clear, :after) {
    for last in lasts {
      if schedule(line, sharing, stretch, first, last) is some(service) { choices.push(service) }
    }
  }

  choices.min_by(service => (service.interval, service.turning_time()))
}

// The ways to reverse at the terminal that trains come to from this side.
fn terminal_turns(line: Line, clear: [Bool], from: Side) -> List<Turn> {
  stop = if from == :after { 0 } else { line.tunnels.size }
  tunnel = if from == :after { 0 } else { stop - 1 }
  line.stops[stop].usable_crossovers(from, is_far_side_open: false)
    .filter(crossover => crossover.side is none or clear[tunnel])
    .map(crossover => Turn { stop, crossover })
}

// Runs as often as the single track, these crossovers and the trains allow.
fn schedule(line: Line, sharing: Sharing, stretch: Stretch, first: Turn, last: Turn) -> Service? {
  available = available_trains(line, stretch)
  on_one_track = stretch.time(line)
  first_loop = on_one_track + 2 * running_time(line.tunnels[..stretch.first]) + first.crossover.turn
  last_loop = on_one_track + 2 * running_time(line.tunnels[stretch.last..]) + last.crossover.turn

  turning = max(first.crossover.spacing(), last.crossover.spacing())
  var interval = max(max(Int(line.interval), turning), 2 * (on_one_track + sharing.margin))
  while interval <= sharing.longest_interval {
    needed = missed_turns(first_loop, interval) + missed_turns(last_loop, interval) + 1
    if needed <= available { return Service { first, last, interval, trains: needed } }
    interval = (interval + 1).round_up(interval_step)
  }

  none
}

// A train that enters the single track is ready to enter it the other way `time` later. That way's
// turns begin half an interval after it entered, and this many of them go by before it's ready. So
// its round trip lasts an interval for each turn that it misses at either end, and one more.
fn missed_turns(time: Int, interval: Int) -> Int { (2 * time + interval - 1) / (2 * interval) }

// Nothing counts on a spare inside the stretch, or on a train that may be on its closed track.
fn available_trains(line: Line, stretch: Stretch) -> Int {
  inside = spare_trains(line.stops[stretch.first + 1..stretch.last])
  caught = stretch.time(line).ceil_div(line.interval)
  trains.available_trains(line, 0, line.tunnels.size) - inside - caught
}
