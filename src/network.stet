// The subway as the planners describe it.

pub const max_seconds = 24 * 60 * 60
pub const max_count = 1_000_000
pub const min_display = 120

pub type Seconds = Int where 1 <= it <= max_seconds
pub type Count = Int where 0 <= it <= max_count
pub type Berths = Int where 1 <= it <= max_count

// How many characters a station's display holds.
pub type DisplaySize = Int where min_display <= it <= max_count

// A side of a station, in the order that its line lists the stations.
pub type Side = before | after

// One of a line's two tracks, by the terminal that its trains normally run to.
pub type Track = to_first | to_last

pub fn Track.other(self) -> Track {
  if self == :to_first { :to_last } else { :to_first }
}

pub data Crossover {
  turn: Seconds,       // From a train's arrival to its departure the other way.
  berths: Berths = 1,  // How many trains can be turning at once.
  side: Side? = none,  // The tunnel that it lies in, or none if it's within the station.
  from: Side? = none,  // The only side that it takes trains from, or none if it takes both.
}

// The shortest interval at which it can turn one train after another.
pub fn Crossover.spacing(self) -> Int { Int(@turn).ceil_div(@berths) }

// One line's platforms at a station. Lines that name the same station meet there.
pub data Stop {
  station: Text,
  crossovers: List<Crossover> = [],
  spares: Count = 0,
  has_bus_stop: Bool = true,
}

// Returns the crossovers that can reverse the trains that come from this side. One that lies in a
// tunnel can only be used if that tunnel is open.
pub fn Stop.usable_crossovers(
  self,
  from: Side,
  is_open_before: Bool,
  is_open_after: Bool,
) -> List<Crossover> {
  @crossovers.filter(crossover => {
    takes_them = crossover.from is none or crossover.from == from
    takes_them and match crossover.side {
      none => true
      some(:before) => is_open_before
      some(:after) => is_open_after
    }
  })
}

// Both tracks between two neighboring stops.
pub data Tunnel { run: Seconds, bus: Seconds, section: Text }

// The time that a train takes through these tunnels, one way.
pub fn running_time(tunnels: [Tunnel]) -> Int { tunnels.sum(tunnel => Int(tunnel.run)) }

pub fn spare_trains(stops: [Stop]) -> Int { stops.sum(stop => Int(stop.spares)) }

// What a line asks of a service whose two directions share one track.
pub data Sharing {
  longest_interval: Seconds,
  margin: Seconds,  // From a train leaving the single track to one entering it the other way.
}

// Tunnel i joins stops i and i + 1. Only `Line.new` makes a Line, so its normal service can run.
pub type Line {
  pub readonly name: Text,
  pub readonly interval: Seconds,  // Between trains in normal service.
  pub readonly trains: Count,      // All that the line has, including the spares.
  pub readonly stops: List<Stop>,
  pub readonly tunnels: List<Tunnel>,
  pub readonly first_turn: Seconds,  // How long normal service takes to turn at each terminal.
  pub readonly last_turn: Seconds,
  pub readonly sharing: Sharing?,  // Without this, every blockage closes both tracks.
}
  claim @tunnels.size >= 1 and @stops.size == @tunnels.size + 1
  claim @trains_before(@stops.size) <= @trains
  claim @stops[0].turns_service(:after, @first_turn, @interval)
  claim @stops[@tunnels.size].turns_service(:before, @last_turn, @interval)

// At a terminal, it could turn the trains that come from this side, one in every interval.
spec fn Crossover.suits_terminal(self, from: Side, interval: Int) -> Bool {
  (@from is none or @from == from)
    and (@side is none or @side == from)
    and @turn <= interval * @berths
}

// This terminal can turn normal service in this time, and no sooner. The file doesn't say which
// crossover it uses, so a longer time would count on trains that may have left.
spec fn Stop.turns_service(self, from: Side, turn: Int, interval: Int) -> Bool {
  (any crossover in @crossovers {
    crossover.suits_terminal(from, interval) and crossover.turn == turn
  })
    and every crossover in @crossovers {
      if crossover.suits_terminal(from, interval) { turn <= crossover.turn }
    }
}

// Some crossover at each terminal lets these trains keep this interval, with the spares set aside.
spec fn could_run(interval: Seconds, trains: Int, stops: [Stop], tunnels: [Tunnel]) -> Bool {
  if tunnels.size == 0 or stops.size != tunnels.size + 1 { return false }
  one_way = tunnels.sum(tunnel => Int(tunnel.run))
  running = trains - stops.sum(stop => Int(stop.spares))
  any first in stops[0].crossovers {
    any last in stops[tunnels.size].crossovers {
      first.suits_terminal(:after, interval)
        and last.suits_terminal(:before, interval)
        and (2 * one_way + first.turn + last.turn).ceil_div(interval) <= running
    }
  }
}

// The most trains that normal service can have short of this stop, with the spares that wait there.
// Past the last stop, that's all that the line needs.
pub spec fn Line.trains_before(self, stop: Int) -> Int {
  if stop <= 0 { return 0 }
  tunnels = @tunnels[..min(stop, @tunnels.size)]
  turns = @first_turn + if stop >= @stops.size { Int(@last_turn) } else { 0 }
  running = (2 * tunnels.sum(tunnel => Int(tunnel.run)) + turns).ceil_div(@interval)
  running + @stops[..min(stop, @stops.size)].sum(each_stop => Int(each_stop.spares))
}

pub type LineProblem =
  | too_short
  | cannot_turn(terminal: Text)
  | turns_too_slowly(terminal: Text, spacing: Int)
  | too_few_trains(running: Int, spares: Int)

pub fn Line.new(
  name: Str,
  interval: Seconds,
  trains: Count,
  take stops: List<Stop>,
  take tunnels: List<Tunnel>,
  sharing: Sharing? = none,
) -> Line {
  claim succeeds == could_run(interval, trains, old stops, old tunnels)

  if tunnels.is_empty() or stops.size != tunnels.size + 1 { fail LineProblem.too_short }

  first_turn = terminal_turn(stops[0], :after, interval)
  last_turn = terminal_turn(stops[tunnels.size], :before, interval)
  running = (2 * running_time(tunnels) + first_turn + last_turn).ceil_div(interval)
  spares = spare_trains(stops)
  if running + spares > trains { fail LineProblem.too_few_trains(running, spares) }

  Line { name, interval, trains, stops, tunnels, first_turn, last_turn, sharing }
}

fn terminal_turn(terminal: Stop, from: Side, interval: Seconds) -> Seconds {
  claim succeeds
    == any crossover in terminal.crossovers { crossover.suits_terminal(from, interval) }
  claim if succeeds { terminal.turns_service(from, result, interval) }

  // A terminal's only tunnel is the one that its trains come by.
  usable =
    terminal.usable_crossovers(from, is_open_before: from == :before, is_open_after: from == :after)
  busiest = usable.min_by(crossover => crossover.spacing())
    else fail LineProblem.cannot_turn(terminal.station)
  often_enough = usable.filter(crossover => crossover.spacing() <= interval)
  quickest = often_enough.min_by(crossover => crossover.turn)
    else fail LineProblem.turns_too_slowly(terminal.station, busiest.spacing())
  quickest.turn
}

pub fn Line.station(self, stop: Int) -> Str { @stops[stop].station }

pub fn Line.destination(self, track: Track) -> Str {
  @station(if track == :to_first { 0 } else { @tunnels.size })
}

// How replacement buses run, wherever they're needed.
pub data Buses { interval: Seconds, turn: Seconds }

pub data Network { name: Text, buses: Buses, lines: List<Line>, display: DisplaySize? = none }

// Each station once, in the order that the lines first name them.
pub fn Network.stations(self) -> List<Text> {
  claim every line in @lines {
    every stop in line.stops { result.has(stop.station) }
  }

  claim every a in 0..result.size {
    every b in 0..a { result[a] != result[b] }
  }

  var stations = Set<Text>()
  for number, line in @lines {
    invariant every done in @lines[..number] {
      every stop in done.stops { stations.has(stop.station) }
    }

    stations.extend(line.stops.map(stop => stop.station))
  }

  stations.keys()
}

// Writes a time as the planners do, such as 4:30.
pub fn clock_text(seconds: Int) -> Text { "{seconds / 60}:{(seconds % 60).zero_pad(2)}" }
