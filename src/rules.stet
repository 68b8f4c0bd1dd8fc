// The terms that the claims use, taken from SPEC.md and NOTES.md. None of this runs, and it calls
// none of the planning code, so that one slip can't change both.
import ./blockage { Blockage }
import ./network { Network }

pub spec fn is_blocked(blockage: Blockage, line: Int, tunnel: Int) -> Bool {
  if blockage.line != line { return false }
  match blockage.place {
    :at(stop) => tunnel == stop or tunnel + 1 == stop
    :between(first, last) => first <= tunnel and tunnel + 1 <= last
  }
}

pub spec fn is_switched_off(subway: Network, blockage: Blockage, section: Text) -> Bool {
  line = subway.lines.get(blockage.line) else return false
  blockage.power == :off and any tunnel in 0..line.tunnels.size {
    is_blocked(blockage, blockage.line, tunnel) and line.tunnels[tunnel].section == section
  }
}

// `open` has a flag for each of the line's tunnels, set just if it's neither blocked nor unpowered.
pub spec fn marks_usable_track(
  subway: Network,
  blockage: Blockage,
  line: Int,
  open: [Bool],
) -> Bool {
  tunnels = subway.lines.get(line)?.tunnels else return false
  open.size == tunnels.size and every tunnel in 0..tunnels.size {
    open[tunnel]
      == (not is_blocked(blockage, line, tunnel)
        and not is_switched_off(subway, blockage, tunnels[tunnel].section))
  }
}
