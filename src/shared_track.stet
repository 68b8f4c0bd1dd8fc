// Refuses a tunnel that may be another line's track, unless its row says `separate yes`. If two
// lines did share one, a plan for either would leave the other running into the blockage.
import ./network { Line }
import ./statement { Mistake, Statement }

// The tunnels of the lines that have been read so far.
pub type Tracks { line_between: Map<(Text, Text), Text>, not_separate: List<Link> }

// One line's tunnel between two stations, and the number of its row.
data Link { row: Int, line: Text, from: Text, to: Text, section: Text }

pub fn Tracks.new() -> Tracks { Tracks { line_between: Map(), not_separate: [] } }

// Refuses a tunnel between two stations that an earlier line has one between. `rows` has the row of
// each of the line's tunnels.
pub fn Tracks.add_line(edit self, line: Line, rows: [Statement]) {
  for at, row in rows {
    (from, to) = (line.station(at), line.station(at + 1))
    ends: (Text, Text) = if from < to { (from, to) } else { (to, from) }
    if not row.yes_or_no("separate", default: false) {
      link = Link { row: row.row, line: line.name, from, to, section: line.tunnels[at].section }
      if @line_between.get(ends) is some(other) {
        fail link.mistake(other, "and lines can't share track")
      }

      @not_separate.push(link)
    }

    @line_between[ends] = line.name
  }
}

// Refuses a tunnel that may be an express on the track of a line that stops on the way. That line
// may be listed later, so this has to wait until they've all been read.
pub fn Tracks.check_expresses(self, lines: [Line]) {
  for link in @not_separate {
    if lines.first_where(line => link.may_run_along(line)) is some(local) {
      fail link.mistake(
        local.name,
        "by way of other stations and with power {link.section}, "
          + "and the {link.line} line can't share its track",
      )
    }
  }
}

// The line joins this tunnel's ends by way of other stations, and uses its power section on the
// way.
fn Link.may_run_along(self, line: Line) -> Bool {
  from = line.stops.find_where(stop => stop.station == @from) else return false
  to = line.stops.find_where(stop => stop.station == @to) else return false
  way = line.tunnels[min(from, to)..max(from, to)]
  way.size > 1 and way.any(tunnel => tunnel.section == @section)
}

fn Link.mistake(self, other_line: Str, reason: Str) -> Mistake {
  message = "the {other_line} line also joins {@from} and {@to}, {reason}. "
    + "If this is another tunnel, add: separate yes"
  Mistake { row: @row, message }
}
