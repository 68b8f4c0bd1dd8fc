// Where a line's trains are at each moment of normal service. None of this runs. It shows that a
// piece of line never counts on a train that's on the other side of the blockage, nor a single
// track on one that's caught on the closed track.
import ./network { Line, Track }
import ./rules { time_to }
import ./single_track_rules { trains_left }

spec fn length(line: Line) -> Int { time_to(line, line.tunnels.size) }

spec fn running_trains(line: Line) -> Int {
  (2 * length(line) + line.first_turn + line.last_turn).ceil_div(line.interval)
}

// The time that each train has to spare in a round trip, which it spends at the terminals.
spec fn slack(line: Line) -> Int {
  running_trains(line) * line.interval - (2 * length(line) + line.first_turn + line.last_turn)
}

// How far along the line a train is, in seconds of running, this long after it began to turn at the
// first terminal. It spends `wait` of its slack at the last terminal, and the rest at the first.
spec fn position(line: Line, wait: Int, time: Int) -> Int {
  starts_back = line.first_turn + length(line) + line.last_turn + wait
  if time < starts_back {
    min(max(time - line.first_turn, 0), length(line))
  } else {
    max(length(line) - (time - starts_back), 0)
  }
}

spec fn is_within(line: Line, first: Int, last: Int, wait: Int, time: Int) -> Bool {
  time_to(line, first) <= position(line, wait, time) <= time_to(line, last)
}

// The trains run one interval apart, and the latest began to turn `moment` seconds ago.
spec fn trains_within(line: Line, first: Int, last: Int, wait: Int, moment: Int) -> Int {
  range_list(0, running_trains(line))
    .count(train => is_within(line, first, last, wait, moment + train * line.interval))
}

// Whenever a blockage begins, at least this many trains are at or between these two stops.
pub spec fn always_holds(line: Line, first: Int, last: Int, trains: Int) -> Bool {
  every wait in 0..slack(line) + 1 {
    every moment in 0..Int(line.interval) {
      trains <= trains_within(line, first, last, wait, moment) + rules.spares_at(line, first, last)
    }
  }
}

pub proof fn sure_trains_are_there(line: Line, first: Int, last: Int) {
  require 0 <= first < last <= line.tunnels.size
  claim always_holds(line, first, last, rules.sure_trains(line, first, last))

  prove every wait in 0..slack(line) + 1 {
    every moment in 0..Int(line.interval) {
      rules.sure_trains(line, first, last)
        <= trains_within(line, first, last, wait, moment) + rules.spares_at(line, first, last)
    }
  } by {
    there_at_one_moment(line, first, last, wait, moment)
  }
}

// A train is on the piece for one or two spans of its round trip, and each span holds its share.
proof fn there_at_one_moment(line: Line, first: Int, last: Int, wait: Int, moment: Int) {
  require 0 <= first < last <= line.tunnels.size
  require 0 <= wait <= slack(line), 0 <= moment < line.interval
  claim rules.sure_trains(line, first, last)
    <= trains_within(line, first, last, wait, moment) + rules.spares_at(line, first, last)

  (near, far) = (time_to(line, first), time_to(line, last))
  (trains, interval) = (running_trains(line), Int(line.interval))
  leaves = Int(line.first_turn)
  arrives = leaves + 2 * length(line) + line.last_turn + wait
  cycle = trains * interval
  prove 0 <= near <= far <= length(line)

  outward = Span {
    from: if first == 0 { 0 } else { leaves + near },
    to: if last == line.tunnels.size { arrives - far } else { leaves + far },
  }

  homeward = Span { from: arrives - far, to: if first == 0 { cycle } else { arrives - near } }
  count_two_spans(
    trains,
    outward,
    homeward,
    moment,
    interval,
    time => is_within(line, first, last, wait, time),
  )
  ends_of_the_cycle(trains, moment, interval)

  if first == 0 and last < line.tunnels.size {
    // The two spans meet at the first terminal, where one round trip ends and the next begins.
    span_holds(
      Span { from: homeward.from, to: cycle + outward.to },
      2 * far + leaves,
      moment,
      interval,
    )
    one_cycle_later(outward.to, trains, moment, interval)
  } else if first > 0 and last == line.tunnels.size {
    span_holds(
      Span { from: outward.from, to: homeward.to },
      2 * (far - near) + line.last_turn,
      moment,
      interval,
    )
  } else if first > 0 {
    span_holds(outward, far - near, moment, interval)
    span_holds(homeward, far - near, moment, interval)
  }
}

// It's on this track, and has left one of these two stops but not yet reached the other.
spec fn is_caught(line: Line, first: Int, last: Int, track: Track, wait: Int, time: Int) -> Bool {
  is_outward = time < line.first_turn + length(line)
  is_outward == (track == :to_last)
    and time_to(line, first) < position(line, wait, time) < time_to(line, last)
}

spec fn trains_free(
  line: Line,
  first: Int,
  last: Int,
  closed: Track,
  wait: Int,
  moment: Int,
) -> Int {
  caught = range_list(0, running_trains(line))
    .count(train => is_caught(line, first, last, closed, wait, moment + train * line.interval))
  spares = rules.spares_at(line, 0, first) + rules.spares_at(line, last, line.tunnels.size)
  running_trains(line) - caught + spares
}

// Whenever either track closes between these two stops, at least this many trains can still run.
pub spec fn always_leaves(line: Line, first: Int, last: Int, trains: Int) -> Bool {
  every closed: Track {
    every wait in 0..slack(line) + 1 {
      every moment in 0..Int(line.interval) {
        trains <= trains_free(line, first, last, closed, wait, moment)
      }
    }
  }
}

pub proof fn trains_left_are_there(line: Line, first: Int, last: Int) {
  require 0 <= first < last <= line.tunnels.size
  claim always_leaves(line, first, last, trains_left(line, first, last))

  prove every closed: Track {
    every wait in 0..slack(line) + 1 {
      every moment in 0..Int(line.interval) {
        trains_left(line, first, last) <= trains_free(line, first, last, closed, wait, moment)
      }
    }
  } by {
    free_at_one_moment(line, first, last, closed, wait, moment)
  }
}

// A train is on the closed track for one span of its round trip, which holds at most its share.
proof fn free_at_one_moment(
  line: Line,
  first: Int,
  last: Int,
  closed: Track,
  wait: Int,
  moment: Int,
) {
  require 0 <= first < last <= line.tunnels.size
  require 0 <= wait <= slack(line), 0 <= moment < line.interval
  claim trains_left(line, first, last) <= trains_free(line, first, last, closed, wait, moment)

  (near, far) = (time_to(line, first), time_to(line, last))
  interval = Int(line.interval)
  arrives = line.first_turn + 2 * length(line) + line.last_turn + wait
  enters = if closed == :to_last { line.first_turn + near } else { arrives - far }
  span = Span { from: enters, to: enters + far - near }
  count_one_span(
    running_trains(line),
    span,
    moment,
    interval,
    time => is_caught(line, first, last, closed, wait, time),
  )
}

// A part of the round trip, in seconds from its start.
spec data Span { from: Int, to: Int }

// How many trains are less than this far into their round trip.
spec fn trains_short_of(time: Int, moment: Int, interval: Int) -> Int {
  if interval < 1 { 0 } else { (time - moment + interval - 1).floor_div(interval) }
}

spec fn trains_in(span: Span, moment: Int, interval: Int) -> Int {
  trains_short_of(span.to, moment, interval) - trains_short_of(span.from, moment, interval)
}

proof fn span_holds(span: Span, time: Int, moment: Int, interval: Int) {
  require 0 <= time <= span.to - span.from, interval >= 1
  claim trains_in(span, moment, interval) >= time / interval
}

proof fn one_cycle_later(time: Int, trains: Int, moment: Int, interval: Int) {
  require interval >= 1
  claim trains_short_of(trains * interval + time, moment, interval)
    == trains + trains_short_of(time, moment, interval)
}

proof fn ends_of_the_cycle(trains: Int, moment: Int, interval: Int) {
  require 0 <= moment < interval
  claim trains_short_of(0, moment, interval) == 0
  claim trains_short_of(trains * interval, moment, interval) == trains
}

proof fn count_two_spans(
  trains: Int,
  a: Span,
  b: Span,
  moment: Int,
  interval: Int,
  passes: fn(Int) -> Bool,
) {
  require 0 <= a.from <= a.to <= b.from <= b.to <= trains * interval, 0 <= moment < interval
  require every time in a.from..a.to { passes(time) }
  require every time in b.from..b.to { passes(time) }
  claim range_list(0, trains).count(train => passes(moment + train * interval))
    >= trains_in(a, moment, interval) + trains_in(b, moment, interval)

  count_two_runs(
    trains,
    numbers(a, moment, interval),
    numbers(b, moment, interval),
    train => passes(moment + train * interval),
  )
}

// The numbers of the trains that are in a span.
spec fn numbers(span: Span, moment: Int, interval: Int) -> Span {
  Span {
    from: trains_short_of(span.from, moment, interval),
    to: trains_short_of(span.to, moment, interval),
  }
}

proof fn count_two_runs(size: Int, a: Span, b: Span, passes: fn(Int) -> Bool) {
  require 0 <= a.from <= a.to <= b.from <= b.to <= size
  require every at in a.from..a.to { passes(at) }
  require every at in b.from..b.to { passes(at) }
  claim range_list(0, size).count(passes) >= (a.to - a.from) + (b.to - b.from)
  decreases size

  if size > 0 {
    count_two_runs(
      size - 1,
      Span { from: min(a.from, size - 1), to: min(a.to, size - 1) },
      Span { from: min(b.from, size - 1), to: min(b.to, size - 1) },
      passes,
    )
  }
}

proof fn count_one_span(
  trains: Int,
  span: Span,
  moment: Int,
  interval: Int,
  passes: fn(Int) -> Bool,
) {
  require trains >= 0, span.from <= span.to, interval >= 1
  require every train in 0..trains {
    if passes(moment + train * interval) { span.from <= moment + train * interval < span.to }
  }

  claim range_list(0, trains).count(train => passes(moment + train * interval))
    <= (span.to - span.from).ceil_div(interval)

  span_holds_at_most(span, moment, interval)
  count_one_run(trains, numbers(span, moment, interval), train => passes(moment + train * interval))
}

proof fn count_one_run(size: Int, run: Span, passes: fn(Int) -> Bool) {
  require size >= 0, run.from <= run.to
  require every at in 0..size {
    if passes(at) { run.from <= at < run.to }
  }

  claim range_list(0, size).count(passes) <= run.to - run.from
  decreases size

  if size > 0 {
    count_one_run(
      size - 1,
      Span { from: min(run.from, size - 1), to: min(run.to, size - 1) },
      passes,
    )
  }
}

proof fn span_holds_at_most(span: Span, moment: Int, interval: Int) {
  require span.from <= span.to, interval >= 1
  claim trains_in(span, moment, interval) <= (span.to - span.from).ceil_div(interval)
}
