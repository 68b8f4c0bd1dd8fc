// Everything that might be blocked, and the track that each blockage puts out of use.
import ./network { Line, Network, Track }
import ./rules

pub type Place =
  | at(stop: Int)                   // The platforms, and so the tunnels that lead to them.
  | between(first: Int, last: Int)  // All that lies between them, but not their own platforms.

// With the power off, every section that feeds a blocked tunnel is dead, on every line.
pub type Power = on | off

// `only` is the one track that's blocked, or none if both are.
pub data Blockage { line: Int, place: Place, power: Power, only: Track? = none }

pub fn all(subway: Network) -> List<Blockage> {
  claim every blockage: Blockage {
    if rules.is_possible(subway, blockage) { result.has(blockage) }
  }

  var found = List<Blockage>()
  for number, line in subway.lines { found.extend(on_line(number, line)) }

  found
}

fn on_line(number: Int, line: Line) -> List<Blockage> {
  claim every blockage: Blockage {
    if blockage.line == number and rules.can_happen(line, blockage) { result.has(blockage) }
  }

  line_places = places(line)
  with_power = line_places.map(place => Blockage { line: number, place, power: :on })
  without_power = line_places.map(place => Blockage { line: number, place, power: :off })
  if line.sharing is none { return with_power + without_power }

  to_first = with_power.map(blockage => Blockage { ..blockage, only: :to_first })
  to_last = with_power.map(blockage => Blockage { ..blockage, only: :to_last })
  with_power + without_power + to_first + to_last
}

// Every station of the line and every stretch between two of them, in order along the line.
pub fn places(line: Line) -> List<Place> {
  claim every place: Place {
    if rules.is_on(line, place) { result.has(place) }
  }

  var found = List<Place>()
  for first in 0..line.stops.size {
    invariant every place: Place {
      if rules.is_on(line, place) and place.first_stop() < first { found.has(place) }
    }

    found.push(:at(first))
    for last in first + 1..line.stops.size { found.push(:between(first, last)) }
  }

  found
}

pub fn Place.first_stop(self) -> Int {
  match self {
    :at(stop) => stop
    :between(first, _) => first
  }
}

// The nearest stop on each side whose platforms are clear. At a terminal, one is off the line.
pub fn Place.clear_stops(self) -> (Int, Int) {
  match self {
    :at(stop) => (stop - 1, stop + 1)
    :between(first, last) => (first, last)
  }
}

// The blocked line's tunnels from the first number up to the second are blocked.
fn Place.tunnel_range(self, line: Line) -> (Int, Int) {
  match self {
    :at(stop) => (max(stop - 1, 0), min(stop + 1, line.tunnels.size))
    :between(first, last) => (first, last)
  }
}

// The power sections that are switched off, in order along the blocked line.
pub fn Blockage.dead_sections(self, subway: Network) -> List<Text> {
  claim every section: Text {
    result.has(section) == rules.is_switched_off(subway, self, section)
  }

  line = subway.lines[@line]
  (from, to) = @place.tunnel_range(line)
  var sections = List<Text>()
  if @power == :off {
    for tunnel in from..to { sections.push_unique(line.tunnels[tunnel].section) }
  }

  sections
}

// Says for each tunnel of one line whether trains may enter it by both tracks.
pub fn Blockage.open_tunnels(self, subway: Network, line: Int) -> List<Bool> {
  claim result == rules.usable_track(subway, self, line)

  dead = @dead_sections(subway)
  (from, to) = @place.tunnel_range(subway.lines[@line])
  tunnels = subway.lines[line].tunnels
  List.filled_by(tunnels.size, tunnel => {
    not (line == @line and from <= tunnel < to) and not dead.has(tunnels[tunnel].section)
  })
}
