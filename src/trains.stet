// Finds the pieces of a line that trains can still run on, and how often they can run.
import ./network { Crossover, Line, Side, running_time, spare_trains }
import ./rules
import ./timetable

// An interval that's set by a shortage of trains is rounded up to this, to be easy to keep.
pub const interval_step = 30

pub data Turn { stop: Int, crossover: Crossover }

spec fn Turn.is_normal(self, line: Line, time: Int) -> Bool {
  @crossover.turn == time and @crossover.spacing() <= line.interval
}

// Trains that go back and forth between two stops, and call at all those between.
pub data Service { first: Turn, last: Turn, interval: Int, trains: Int }

// Returns a line's services in order, given which of its tunnels are open.
pub fn services(line: Line, open: [Bool]) -> List<Service> {
  require open.size == line.tunnels.size
  claim rules.are_sound_services(line, open, result)
  claim rules.are_full_services(line, open, result)

  var found = List<Service>(), start = 0
  for end in 0..line.stops.size {
    invariant 0 <= start <= end and (start == end or end < line.stops.size)
    invariant every service in found {
      rules.keeps_to_the_layout(line, open, service) and rules.can_keep_its_interval(line, service)
    }

    invariant every service in found { rules.has_its_trains(line, service) }
    invariant start == 0 or rules.is_left_alone(line, open, found)
    invariant rules.are_apart(found) and every service in found { service.last.stop < start }
    invariant found.sum(service => service.trains) <= line.trains_before(start)

    // No piece reaches back across `start`, so all those that begin before it have been dealt with.
    invariant start == 0 or start == line.stops.size or not open[start - 1]
    invariant every first in 0..start {
      every last in 0..line.stops.size {
        if rules.could_have_trains(line, open, first, last) {
          rules.runs_through(found, first, last)
        }
      }
    }

    if end < open.size and open[end] { continue }
    if longest_service(line, open, start, end) is some(service) { found.push(service) }
    proof trains_before_grows(line, start, end + 1)
    start = end + 1
  }

  found
}

// The tunnels from stop `start` to stop `end` are open, and those just outside them aren't.
fn longest_service(line: Line, open: [Bool], start: Int, end: Int) -> Service? {
  proved require 0 <= start <= end <= open.size and open.size == line.tunnels.size
  proved require every tunnel in start..end { open[tunnel] }
  claim if result is some(service) {
    start <= service.first.stop
      and service.last.stop <= end
      and rules.keeps_to_the_layout(line, open, service)
      and rules.can_keep_its_interval(line, service)
      and rules.has_its_trains(line, service)
      and rules.runs_as_often_as_it_can(line, open, service)
      and service.trains <= line.trains_before(end + 1) - line.trains_before(start)
  }

  claim every from in start..end {
    every to in from + 1..end + 1 {
      if rules.could_have_trains(line, open, from, to) {
        result is some(service) and service.first.stop <= from and to <= service.last.stop
      }
    }
  }

  claim if start == 0 and end == open.size {
    result is some(service)
      and service.first.stop == 0
      and service.last.stop == end
      and service.interval == line.interval
  }

  first = try first_end(line, open, start, end)
  last = try last_end(line, open, first, end)
  available = trains_on_piece(line, first, last)
  prove every from in first..last {
    every to in from + 1..last + 1 { rules.sure_trains(line, from, to) <= available }
  } by {
    longer_pieces_have_more(line, first, from, to, last)
  }

  if available == 0 { return none }

  // The trains outside the two turns go unused, which can only leave more to spare.
  proof trains_before_grows(line, start, first)
  proof trains_before_grows(line, last + 1, end + 1)
  best_service(line, open, first, last, available)
}

fn first_end(line: Line, open: [Bool], start: Int, end: Int) -> Int? {
  proved require 0 <= start and end < line.stops.size
  claim if result is some(stop) {
    start <= stop < end and rules.can_reverse_at(line, open, stop, :after)
  }

  claim every stop in start..end {
    if rules.can_reverse_at(line, open, stop, :after) { result is some(found) and found <= stop }
  }

  for stop in start..end {
    if not turns_at(line, open, stop, :after).is_empty() { return stop }
  }

  none
}

fn last_end(line: Line, open: [Bool], start: Int, end: Int) -> Int? {
  proved require 0 <= start and end < line.stops.size
  claim if result is some(stop) {
    start < stop <= end and rules.can_reverse_at(line, open, stop, :before)
  }

  claim every stop in start + 1..end + 1 {
    if rules.can_reverse_at(line, open, stop, :before) { result is some(found) and stop <= found }
  }

  for stop in reverse start + 1..end + 1 {
    if not turns_at(line, open, stop, :before).is_empty() { return stop }
  }

  none
}

// The ways to reverse at a stop, for trains that come from this side. None lies in a closed tunnel.
pub fn turns_at(line: Line, open: [Bool], stop: Int, from: Side) -> List<Turn> {
  proved require 0 <= stop < line.stops.size
  claim every turn: Turn {
    result.has(turn) == (turn.stop == stop and rules.may_reverse(line, open, turn, from))
  }

  claim result.is_empty() != rules.can_reverse_at(line, open, stop, from)

  (is_open_before, is_open_after) = (open.get(stop - 1) == true, open.get(stop) == true)
  usable = line.stops[stop].usable_crossovers(from, is_open_before, is_open_after)
  usable.map(crossover => Turn { stop, crossover })
}

// Tries every pair of crossovers, since one that turns trains more often may keep each for longer.
fn best_service(line: Line, open: [Bool], first: Int, last: Int, available: Int) -> Service {
  proved require 0 <= first < last <= open.size and open.size == line.tunnels.size
  proved require open[first] and open[last - 1]
  proved require available >= 1 and available == rules.sure_trains(line, first, last)
  claim result.first.stop == first and result.last.stop == last and result.trains <= available
  claim rules.may_reverse(line, open, result.first, :after)
  claim rules.may_reverse(line, open, result.last, :before)
  claim rules.can_keep_its_interval(line, result)
  claim rules.runs_as_often_as_it_can(line, open, result)
  claim if first == 0 and last == open.size { result.interval == line.interval }

  (firsts, lasts) = (turns_at(line, open, first, :after), turns_at(line, open, last, :before))
  choices = two_track_choices(line, firsts, lasts, available)
  best = best_of(choices) else panic("each end has a crossover")
  prove every other in choices {
    best.interval == line.interval
      or rules.cannot_beat(line, other.first, other.last, best.interval)
  } by {
    no_better_than(line, other, best.interval, available)
  }

  prove every a in firsts {
    every b in lasts {
      best.interval == line.interval or rules.cannot_beat(line, a, b, best.interval)
    }
  }

  prove if first == 0 and last == open.size { best.interval == line.interval } by {
    prove any turn in firsts { turn.is_normal(line, line.first_turn) }
    prove any turn in lasts { turn.is_normal(line, line.last_turn) }

    prove every other in choices {
      if other.first.is_normal(line, line.first_turn)
          and other.last.is_normal(line, line.last_turn) {
        other.interval == line.interval
      }
    } by {
      normal_turns_keep_time(line, other, available)
    }
  }

  best
}

// Returns a service for each way to turn at one end and each way to turn at the other.
fn two_track_choices(line: Line, firsts: [Turn], lasts: [Turn], available: Int) -> List<Service> {
  proved require available >= 1 and every first in firsts {
    every last in lasts { 0 <= first.stop < last.stop <= line.tunnels.size }
  }

  claim every service in result {
    firsts.has(service.first) and lasts.has(service.last) and service.is_scheduled(line, available)
  }

  claim every first in firsts {
    every last in lasts {
      any service in result { service.first == first and service.last == last }
    }
  }

  var found = List<Service>()
  for first in firsts {
    for last in lasts { found.push(two_track_service(line, first, last, available)) }
  }

  found
}

// Of the services that run most often, it takes the quickest, which needs the fewest trains.
pub fn best_of(choices: [Service]) -> Service? {
  choices.min_by(service => (service.interval, service.turning_time()))
}

fn Service.turning_time(self) -> Int { @first.crossover.turn + @last.crossover.turn }

// No train can pass a blockage, so a piece of line has only its stations' spares and the trains
// that are on it at the time. Those run one interval apart, so any part of their round trip is sure
// to hold one for each whole interval that it lasts.
pub fn trains_on_piece(line: Line, first: Int, last: Int) -> Int {
  proved require 0 <= first < last <= line.tunnels.size
  claim result == rules.sure_trains(line, first, last)
  claim timetable.always_holds(line, first, last, result) by {
    timetable.sure_trains_are_there(line, first, last)
  }

  claim 0 <= result <= line.trains_before(last + 1) - line.trains_before(first)

  one_way = running_time(line.tunnels[first..last])
  running = match (first == 0, last == line.tunnels.size) {
    (true, true) => (2 * one_way + line.first_turn + line.last_turn).ceil_div(line.interval)
    (true, false) => (2 * one_way + line.first_turn) / line.interval
    (false, true) => (2 * one_way + line.last_turn) / line.interval
    (false, false) => 2 * (one_way / line.interval)  // The two tracks are separate parts.
  }

  // These trains fit in this piece's share of the round trip, so no other piece counts them too.
  spec turns_before = if first == 0 { 0 } else { Int(line.first_turn) }
  spec time_before = 2 * rules.time_to(line, first) + turns_before
  spec turns_after = line.first_turn
    + if last == line.tunnels.size { Int(line.last_turn) } else { 0 }
  spec time_after = 2 * rules.time_to(line, last + 1) + turns_after
  prove rules.time_to(line, first) + one_way <= rules.time_to(line, last + 1)
  proof whole_intervals_add_up(time_before, time_after, running, line.interval)
  prove running <= time_after.ceil_div(line.interval) - time_before.ceil_div(line.interval)
  running + spare_trains(line.stops[first..last + 1])
}

// It runs as often as its own two crossovers and these trains allow.
spec fn Service.is_scheduled(self, line: Line, available: Int) -> Bool {
  least = max(line.interval, max(@first.crossover.spacing(), @last.crossover.spacing()))
  round_trip = rules.round_trip(line, self)
  @trains <= available
    and rules.can_keep_its_interval(line, self)
    and (@interval == least or available * (@interval - interval_step) < round_trip)
    and (@interval == least or available * least < round_trip)
}

// Runs as often as the crossovers and the trains allow, but no more often than normal.
fn two_track_service(line: Line, first: Turn, last: Turn, available: Int) -> Service {
  proved require available >= 1 and 0 <= first.stop < last.stop <= line.tunnels.size
  claim result.first == first and result.last == last and result.is_scheduled(line, available)

  one_way = running_time(line.tunnels[first.stop..last.stop])
  round_trip = 2 * one_way + first.crossover.turn + last.crossover.turn
  var interval = max(line.interval, max(first.crossover.spacing(), last.crossover.spacing()))
  if round_trip.ceil_div(interval) > available {
    interval = round_trip.ceil_div(available).round_up(interval_step)
  }

  Service { first, last, interval, trains: round_trip.ceil_div(interval) }
}

pub fn Service.calls_at(self, stop: Int) -> Bool { @first.stop <= stop <= @last.stop }

pub fn Service.joins(self, from: Int, to: Int) -> Bool { @calls_at(from) and @calls_at(to) }

proof fn no_better_than(line: Line, other: Service, interval: Int, available: Int) {
  require available >= 1 and available == rules.sure_trains(line, other.first.stop, other.last.stop)
  require other.is_scheduled(line, available) and line.interval <= interval <= other.interval
  claim interval == line.interval or rules.cannot_beat(line, other.first, other.last, interval)
}

proof fn normal_turns_keep_time(line: Line, service: Service, available: Int) {
  require service.first.stop == 0 and service.last.stop == line.tunnels.size
  require available == rules.sure_trains(line, 0, line.tunnels.size)
  require service.is_scheduled(line, available)
  claim if service.first.is_normal(line, line.first_turn)
      and service.last.is_normal(line, line.last_turn) {
    service.interval == line.interval
  }
}

proof fn trains_before_grows(line: Line, earlier: Int, later: Int) {
  require 0 <= earlier <= later <= line.stops.size
  claim line.trains_before(earlier) <= line.trains_before(later)
}

proof fn whole_intervals_add_up(before: Int, after: Int, count: Int, interval: Int) {
  require interval >= 1
  claim if before + count * interval <= after {
    before.ceil_div(interval) + count <= after.ceil_div(interval)
  }
}

proof fn longer_pieces_have_more(line: Line, first: Int, from: Int, to: Int, last: Int) {
  require 0 <= first <= from < to <= last <= line.tunnels.size
  claim rules.sure_trains(line, from, to) <= rules.sure_trains(line, first, last)

  prove rules.time_to(line, first)
    <= rules.time_to(line, from)
    <= rules.time_to(line, to)
    <= rules.time_to(line, last)
  prove rules.spares_at(line, from, to) <= rules.spares_at(line, first, last)
}
