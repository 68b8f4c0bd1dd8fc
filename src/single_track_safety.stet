// What must never happen on one track, whatever rules chose the stretch and the timetable. None of
// this runs.
import ./blockage { Blockage }
import ./network { Line, Network, Track }
import ./plan { LinePlan }
import ./rules { time_to }
import ./single_track { Crossing, SingleTrack }
import ./single_track_rules { position }
import ./timetable
import ./trains { Turn }

// This is the blocked line's part of a sound plan.
spec fn answers(subway: Network, blocked: Blockage, single: SingleTrack) -> Bool {
  0 <= blocked.line < subway.lines.size
    and rules.is_sound_line_plan(subway, blocked, blocked.line, :one_track(single))
}

// A position is a station or a tunnel, counted as in single_track_rules.stet.
spec fn is_blocked(blocked: Blockage, at: Int, track: Track) -> Bool {
  is_there = match blocked.place {
    :at(stop) => 2 * stop - 1 <= at <= 2 * stop + 1
    :between(first, last) => 2 * first < at < 2 * last
  }

  is_there and (blocked.only is none or blocked.only == track)
}

// A train keeps to its own track, except between the two crossovers.
spec fn track_taken(single: SingleTrack, own: Track, at: Int) -> Track {
  (from, to) = (position(single.stretch.first_crossing), position(single.stretch.last_crossing))
  if from < at < to { single.open_track } else { own }
}

spec fn place_of(turn: Turn) -> Int {
  position(Crossing { stop: turn.stop, crossover: turn.crossover })
}

pub proof fn no_train_enters_the_blocked_track(
  subway: Network,
  blocked: Blockage,
  single: SingleTrack,
  track: Track,
) {
  require answers(subway, blocked, single)
  claim every at: Int { not is_blocked(blocked, at, track_taken(single, track, at)) }

  // A crossover touches both tracks.
  claim not is_blocked(blocked, position(single.stretch.first_crossing), track)
  claim not is_blocked(blocked, position(single.stretch.last_crossing), track)
  claim not is_blocked(blocked, place_of(single.service.first), track)
    and not is_blocked(blocked, place_of(single.service.last), track)
}

// The blockage reaches this terminal, whose platform may be blocked too. A plan either says that it
// needs that platform or keeps trains out of it, and a plan for both tracks always keeps them out.
pub proof fn no_train_enters_a_blocked_terminal(
  subway: Network,
  blocked: Blockage,
  plan: LinePlan,
  terminal: Int,
) {
  require rules.is_possible(subway, blocked)
  require rules.is_sound_line_plan(subway, blocked, blocked.line, plan)

  spec line = subway.lines[blocked.line]

  require terminal == 0 or terminal == line.tunnels.size
  require match blocked.place {
    :at(stop) => stop == terminal
    :between(first, last) => first == terminal or last == terminal
  }

  claim (rules.stop_status(line, plan, terminal) == :train)
    == plan.terminals_needed(line, blocked.place).has(terminal)
  claim if blocked.only is none { rules.stop_status(line, plan, terminal) != :train }
}

// Passengers go to the platform that they're told to, or else to their usual one.
pub proof fn nobody_is_sent_to_a_closed_platform(
  subway: Network,
  blocked: Blockage,
  single: SingleTrack,
  stop: Int,
  usual: Track,
) {
  require answers(subway, blocked, single)
  claim (single.shared_platform(stop) else usual) == track_taken(single, usual, 2 * stop)
  claim not is_blocked(blocked, 2 * stop, single.shared_platform(stop) else usual)
}

// The directions take turns, so one has the even turns and the other the odd. Times are in half
// seconds, and a turn begins every half interval.
pub proof fn opposite_trains_keep_apart(
  subway: Network,
  blocked: Blockage,
  single: SingleTrack,
  earlier: Int,
  later: Int,
) {
  require answers(subway, blocked, single), earlier < later

  spec line = subway.lines[blocked.line]
  spec crossing_time = time_to(line, single.stretch.last) - time_to(line, single.stretch.first)
  spec leaves = earlier * single.service.interval + 2 * crossing_time
  claim line.sharing is some(sharing)
    and later * single.service.interval >= leaves + 2 * sharing.margin
}

// Its trains exist, and are neither spares inside the stretch nor caught on the closed track.
pub proof fn the_trains_are_there(subway: Network, blocked: Blockage, single: SingleTrack) {
  require answers(subway, blocked, single)

  spec line = subway.lines[blocked.line]
  spec (from, to) = (single.stretch.first, single.stretch.last)
  claim single.service.trains <= line.trains
    and rules.can_keep_its_interval(line, single.service)
    and timetable.always_leaves(line, from, to, single.service.trains)

  timetable.trains_left_are_there(line, from, to)
}
