// Keeps a line running past a blockage of one track, with both directions sharing the other.
import ./blockage { Place }
import ./network { Crossover, Line }

// A crossover where trains change tracks, and the stop that it's listed under.
pub data Crossing { stop: Int, crossover: Crossover }

// It lies between these two stops, which are the same one if it's within a station.
fn Crossing.first_stop(self) -> Int {
  if @crossover.side == :before { @stop - 1 } else { @stop }
}

fn Crossing.last_stop(self) -> Int {
  if @crossover.side == :after { @stop + 1 } else { @stop }
}

// The part of a line that has one track. The stops at its two ends are outside it, and have both.
pub data Stretch { first: Int, last: Int, first_crossing: Crossing, last_crossing: Crossing }

// Of crossovers that give the same stretch, it takes the one that's listed first.
pub fn shortest_stretch(line: Line, place: Place) -> Stretch? {
  (before, after) = place.clear_stops()
  usable = crossings(line)
  earlier = usable.filter(crossing => crossing.last_stop() <= before)
  later = usable.filter(crossing => crossing.first_stop() >= after)
  first_crossing = try earlier.max_by(crossing => crossing.first_stop())
  last_crossing = try later.min_by(crossing => crossing.last_stop())
  (first, last) = (first_crossing.first_stop(), last_crossing.last_stop())
  Stretch { first, last, first_crossing, last_crossing }
}

// The line's crossovers that take trains from both sides, in the order that they're listed.
fn crossings(line: Line) -> List<Crossing> {
  var found = List<Crossing>()
  for at, stop in line.stops {
    for crossover in stop.crossovers {
      crossing = Crossing { stop: at, crossover }
      is_on_line = crossing.first_stop() >= 0 and crossing.last_stop() < line.stops.size
      if crossover.from is none and is_on_line { found.push(crossing) }
    }
  }

  found
}
