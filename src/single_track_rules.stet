// The terms that the claims about working on one track use. As with rules.stet, none of this runs,
// and it calls none of the planning code.
import ./blockage { Blockage, Place }
import ./network { Line }
import ./rules { time_to }
import ./single_track { Crossing, SingleTrack, Stretch }
import ./trains { Service, Turn }

// Positions count stations and tunnels together, so that station n is at 2n and tunnel n at 2n + 1.
pub spec fn position(crossing: Crossing) -> Int {
  match crossing.crossover.side {
    none => 2 * crossing.stop
    some(:before) => 2 * crossing.stop - 1
    some(:after) => 2 * crossing.stop + 1
  }
}

// All that's blocked lies between these two positions, and neither of them is.
spec fn lies_between(place: Place, from: Int, to: Int) -> Bool {
  match place {
    :at(stop) => from < 2 * stop - 1 and 2 * stop + 1 < to
    :between(first, last) => from <= 2 * first and first < last and 2 * last <= to
  }
}

pub spec fn may_cross(line: Line, crossing: Crossing) -> Bool {
  stop = line.stops.get(crossing.stop) else return false
  stop.crossovers.has(crossing.crossover)
    and crossing.crossover.from is none
    and 0 <= position(crossing) <= 2 * line.tunnels.size
}

// It holds the blockage, and has a usable crossover in the station or the tunnel at each end.
pub spec fn holds(line: Line, place: Place, stretch: Stretch) -> Bool {
  (from, to) = (position(stretch.first_crossing), position(stretch.last_crossing))
  may_cross(line, stretch.first_crossing)
    and may_cross(line, stretch.last_crossing)
    and lies_between(place, from, to)
    and 0 <= from - 2 * stretch.first <= 1
    and 0 <= 2 * stretch.last - to <= 1
}

pub spec fn is_shortest(line: Line, place: Place, stretch: Stretch) -> Bool {
  holds(line, place, stretch) and every other: Stretch {
    if holds(line, place, other) { other.first <= stretch.first and stretch.last <= other.last }
  }
}

// The trains that are available, with one track between these two stops.
pub spec fn trains_left(line: Line, from: Int, to: Int) -> Int {
  caught = (time_to(line, to) - time_to(line, from)).ceil_div(line.interval)
  rules.sure_trains(line, 0, line.tunnels.size) - rules.spares_at(line, from + 1, to - 1) - caught
}

// A service from terminal to terminal, before it has an interval.
pub spec data Working { from: Int, to: Int, margin: Int, first: Turn, last: Turn }

pub spec fn turn_at_terminals(line: Line, open: [Bool], first: Turn, last: Turn) -> Bool {
  first.stop == 0
    and last.stop == line.tunnels.size
    and rules.may_reverse(line, open, first, :after)
    and rules.may_reverse(line, open, last, :before)
}

// It's no shorter than normal, than the terminals can turn, or than the single track can take.
pub spec fn allows(line: Line, working: Working, interval: Int) -> Bool {
  (first, last) = (working.first.crossover, working.last.crossover)
  interval >= line.interval
    and interval * first.berths >= first.turn
    and interval * last.berths >= last.turn
    and interval >= 2 * (time_to(line, working.to) - time_to(line, working.from) + working.margin)
}

// The time from a train's entering the single track until it's ready to enter it the other way.
pub spec fn by_first_terminal(line: Line, working: Working) -> Int {
  time_to(line, working.to) + working.first.crossover.turn + time_to(line, working.from)
}

pub spec fn by_last_terminal(line: Line, working: Working) -> Int {
  length = time_to(line, line.tunnels.size)
  (length - time_to(line, working.from))
    + working.last.crossover.turn
    + (length - time_to(line, working.to))
}

// This time is over within half an interval and this many whole ones.
pub spec fn is_in_time(time: Int, whole: Int, interval: Int) -> Bool {
  2 * time <= (2 * whole + 1) * interval
}

// Each train can enter the single track at a turn of each direction, and be back for the turn that
// comes `count` intervals after its first. The other trains take the turns between.
pub spec fn can_keep(line: Line, working: Working, interval: Int, count: Int) -> Bool {
  any whole in 0..count {
    is_in_time(by_first_terminal(line, working), whole, interval)
      and is_in_time(by_last_terminal(line, working), count - 1 - whole, interval)
  }
}

// It's the shortest allowed interval or a later multiple of 30 seconds, and the trains can keep it.
pub spec fn works(line: Line, working: Working, interval: Int) -> Bool {
  allows(line, working, interval)
    and (interval % 30 == 0 or not allows(line, working, interval - 1))
    and can_keep(line, working, interval, trains_left(line, working.from, working.to))
}

pub spec fn fails_below(line: Line, working: Working, bound: Int) -> Bool {
  every interval in 0..bound { not works(line, working, interval) }
}

// No pair of the terminals' crossovers gives an interval below this bound.
pub spec fn none_below(
  line: Line,
  open: [Bool],
  from: Int,
  to: Int,
  margin: Int,
  bound: Int,
) -> Bool {
  every first: Turn {
    every last: Turn {
      if turn_at_terminals(line, open, first, last) {
        fails_below(line, Working { from, to, margin, first, last }, bound)
      }
    }
  }
}

// Its trains are available, and are the fewest that can keep its timetable.
pub spec fn is_timetabled(line: Line, from: Int, to: Int, margin: Int, service: Service) -> Bool {
  working = Working { from, to, margin, first: service.first, last: service.last }
  works(line, working, service.interval)
    and service.trains <= trains_left(line, from, to)
    and can_keep(line, working, service.interval, service.trains)
    and not can_keep(line, working, service.interval, service.trains - 1)
}

// `open` says for each tunnel whether both its tracks are.
pub spec fn is_sound(line: Line, blocked: Blockage, open: [Bool], single: SingleTrack) -> Bool {
  sharing = line.sharing else return false
  (from, to, service) = (single.stretch.first, single.stretch.last, single.service)
  blocked.power == :on
    and blocked.only is not none
    and blocked.only != single.open_track
    and single.margin == sharing.margin
    and is_shortest(line, blocked.place, single.stretch)
    and turn_at_terminals(line, open, service.first, service.last)
    and is_timetabled(line, from, to, sharing.margin, service)
    and service.interval <= sharing.longest_interval
    and none_below(line, open, from, to, sharing.margin, service.interval)
}

// Trains can't share a track past this blockage within the line's limit.
pub spec fn closes_both(line: Line, blocked: Blockage, open: [Bool]) -> Bool {
  sharing = line.sharing else return true
  blocked.only is none or blocked.power == :off or every stretch: Stretch {
    if is_shortest(line, blocked.place, stretch) {
      none_below(
        line,
        open,
        stretch.first,
        stretch.last,
        sharing.margin,
        sharing.longest_interval + 1,
      )
    }
  }
}
