// Finds the pieces of a line that trains can still run on, and how often they can run.
import ./network { Crossover, Line, Side, running_time, spare_trains }
import ./rules
import ./timetable

// An interval that's set by a shortage of trains is rounded up to this, to be easy to keep.
const interval_step = 30

pub data Turn { stop: Int, crossover: Crossover }

spec fn Turn.is_normal(self, line: Line, time: Int) -> Bool {
  @crossover.turn == time and @crossover.spacing() <= line.interval
}

// Trains that go back and forth between two stops, and call at all those between.
pub data Service { first: Turn, last: Turn, interval: Int, trains: Int }

// Returns a line's services in order, given which of its tunnels are open.
pub fn services(line: Line, open: [Bool]) -> List<Service> {
  require open.size == line.tunnels.size
  claim rules.are_sound_services(line, open, result)
  claim rules.are_full_services(line, open, result)

  var found = List<Service>(), start = 0
  for end in 0..line.stops.size {
    invariant 0 <= start <= end and (start == end or end < line.stops.size)
    invariant every service in found {
      rules.keeps_to_the_layout(line, open, service) and rules.can_keep_its_interval(line, service)
    }

    invariant every service in found { rules.has_its_trains(line, service) }
    invariant start == 0 or rules.is_left_alone(line, open, found)
    invariant rules.are_apart(found) and every service in found { service.last.stop < start }
    invariant found.sum(service => service.trains) <= line.trains_before(start)

    // No piece reaches back across `start`, so all those that begin before it have been dealt with.
    invariant start == 0 or start == line.stops.size or not open[start - 1]
    invariant every first in 0..start {
      every last in 0..line.stops.size {
        if rules.could_have_trains(line, open, first, last) {
          rules.runs_through(found, first, last)
        }
      }
    }

    if end < open.size and open[end] { continue }
    if longest_service(line, open, start, end) is some(service) { found.push(service) }
    proof trains_before_grows(line, start, end + 1)
    start = end + 1
  }

  found
}

// The tunnels from stop `start` to stop `end` are open, and those just outside them aren't.
fn longest_service(line: Line, open: [Bool], start: Int, end: Int) -> Service? {
  proved require 0 <= start <= end <= open.size and open.size == line.tunnels.size
  proved require every tunnel in start..end { open[tunnel] }
  claim if result is some(service) {
    start <= service.first.stop
      and service.last.stop <= end
      and rules.keeps_to_the_layout(line, open, service)
      and rules.can_keep_its_interval(line, service)
      and rules.has_its_trains(line, service)
      and rules.runs_as_often_as_it_can(line, open, service)
      and service.trains <= line.trains_before(end + 1) - line.trains_before(start)
  }

  claim every from in start..end {
    every to in from + 1..end + 1 {
      if rules.could_have_trains(line, open, from, to) {
        result is some(service) and service.first.stop <= from and to <= service.last.stop
      }
    }
  }

  claim if start == 0 and end == open.size {
    result is some(service)
      and service.first.stop == 0
      and service.last.stop == end
      and service.interval == line.interval
  }

  first = try first_turn(line, open, start, end)
  last = try last_turn(line, open, first.stop, end)
  available = available_trains(line, first.stop, last.stop)
  prove every from in first.stop..last.stop {
    every to in from + 1..last.stop + 1 { rules.sure_trains(line, from, to) <= available }
  } by {
    longer_pieces_have_more(line, first.stop, from, to, last.stop)
  }

  if available == 0 { return none }

  // The trains outside the two turns go unused, which can only leave more to spare.
  proof trains_before_grows(line, start, first.stop)
  proof trains_before_grows(line, last.stop + 1, end + 1)
  schedule(line, first, last, available)
}

fn first_turn(line: Line, open: [Bool], start: Int, end: Int) -> Turn? {
  claim if result is some(turn) {
    start <= turn.stop < end and rules.may_reverse(line, open, turn, :after)
  }

  claim every stop in start..end {
    if open.get(stop) == true and rules.can_reverse_at(line, open, stop, :after) {
      result is some(turn) and turn.stop <= stop
    }
  }

  claim if start == 0 and end > 0 and open.get(0) == true {
    result is some(turn) and turn.stop == 0 and turn.is_normal(line, line.first_turn)
  }

  for stop in start..end {
    if turn_at(line, open, stop, :after) is some(turn) { return turn }
  }

  none
}

fn last_turn(line: Line, open: [Bool], start: Int, end: Int) -> Turn? {
  claim if result is some(turn) {
    start < turn.stop <= end and rules.may_reverse(line, open, turn, :before)
  }

  claim every stop in start + 1..end + 1 {
    if open.get(stop - 1) == true and rules.can_reverse_at(line, open, stop, :before) {
      result is some(turn) and stop <= turn.stop
    }
  }

  claim if start < end and end == open.size == line.tunnels.size and open.get(end - 1) == true {
    result is some(turn) and turn.stop == end and turn.is_normal(line, line.last_turn)
  }

  for stop in reverse start + 1..end + 1 {
    if turn_at(line, open, stop, :before) is some(turn) { return turn }
  }

  none
}

// How trains that come from this side can reverse at a stop, if they can get there and do it.
fn turn_at(line: Line, open: [Bool], stop: Int, from: Side) -> Turn? {
  claim if result is some(turn) {
    turn.stop == stop and rules.may_reverse(line, open, turn, from)
  }

  claim if open.get(if from == :before { stop - 1 } else { stop }) == true {
    (result is not none) == rules.can_reverse_at(line, open, stop, from)
  }

  (near, far) = if from == :before { (stop - 1, stop) } else { (stop, stop - 1) }
  if not open[near] { return none }
  crossover = try line.stops[stop].best_crossover(from, is_far_side_open: open.get(far) == true)
  Turn { stop, crossover }
}

// No train can pass a blockage, so a piece of line has only its stations' spares and the trains
// that are on it at the time. Those run one interval apart, so any part of their round trip is sure
// to hold one for each whole interval that it lasts.
pub fn available_trains(line: Line, first: Int, last: Int) -> Int {
  proved require 0 <= first < last <= line.tunnels.size
  claim result == rules.sure_trains(line, first, last)
  claim timetable.always_holds(line, first, last, result) by {
    timetable.sure_trains_are_there(line, first, last)
  }

  claim 0 <= result <= line.trains_before(last + 1) - line.trains_before(first)

  one_way = running_time(line.tunnels[first..last])
  running = match (first == 0, last == line.tunnels.size) {
    (true, true) => (2 * one_way + line.first_turn + line.last_turn).ceil_div(line.interval)
    (true, false) => (2 * one_way + line.first_turn) / line.interval
    (false, true) => (2 * one_way + line.last_turn) / line.interval
    (false, false) => 2 * (one_way / line.interval)  // The two tracks are separate parts.
  }

  // These trains fit in this piece's share of the round trip, so no other piece counts them too.
  spec turns_before = if first == 0 { 0 } else { Int(line.first_turn) }
  spec time_before = 2 * rules.time_to(line, first) + turns_before
  spec turns_after = line.first_turn
    + if last == line.tunnels.size { Int(line.last_turn) } else { 0 }
  spec time_after = 2 * rules.time_to(line, last + 1) + turns_after
  prove rules.time_to(line, first) + one_way <= rules.time_to(line, last + 1)
  proof whole_intervals_add_up(time_before, time_after, running, line.interval)
  prove running <= time_after.ceil_div(line.interval) - time_before.ceil_div(line.interval)
  running + spare_trains(line.stops[first..last + 1])
}

// Runs as often as the crossovers and the trains allow, but no more often than normal.
fn schedule(line: Line, first: Turn, last: Turn, available: Int) -> Service {
  proved require available >= 1 and 0 <= first.stop < last.stop <= line.tunnels.size
  claim result.first == first and result.last == last and result.trains <= available
  claim rules.can_keep_its_interval(line, result)
  spec least = max(line.interval, max(first.crossover.spacing(), last.crossover.spacing()))
  claim result.interval == least
    or available * (result.interval - interval_step) < rules.round_trip(line, result)
  claim if rules.round_trip(line, result) <= available * least { result.interval == least }

  one_way = running_time(line.tunnels[first.stop..last.stop])
  round_trip = 2 * one_way + first.crossover.turn + last.crossover.turn
  var interval = max(line.interval, max(first.crossover.spacing(), last.crossover.spacing()))
  if round_trip.ceil_div(interval) > available {
    interval = round_trip.ceil_div(available).round_up(interval_step)
  }

  Service { first, last, interval, trains: round_trip.ceil_div(interval) }
}

pub fn Service.calls_at(self, stop: Int) -> Bool { @first.stop <= stop <= @last.stop }

pub fn Service.joins(self, from: Int, to: Int) -> Bool { @calls_at(from) and @calls_at(to) }

proof fn trains_before_grows(line: Line, earlier: Int, later: Int) {
  require 0 <= earlier <= later <= line.stops.size
  claim line.trains_before(earlier) <= line.trains_before(later)
}

proof fn whole_intervals_add_up(before: Int, after: Int, count: Int, interval: Int) {
  require interval >= 1
  claim if before + count * interval <= after {
    before.ceil_div(interval) + count <= after.ceil_div(interval)
  }
}

proof fn longer_pieces_have_more(line: Line, first: Int, from: Int, to: Int, last: Int) {
  require 0 <= first <= from < to <= last <= line.tunnels.size
  claim rules.sure_trains(line, from, to) <= rules.sure_trains(line, first, last)

  prove rules.time_to(line, first)
    <= rules.time_to(line, from)
    <= rules.time_to(line, to)
    <= rules.time_to(line, last)
  prove rules.spares_at(line, from, to) <= rules.spares_at(line, first, last)
}
