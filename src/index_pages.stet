// The pages that lead a controller from a blockage to its plan.
import markup
import ./blockage { Blockage, Place }
import ./layout { Frame, grid }
import ./network { Line, Network, Track }
import ./plan_page
import ./playbook { Playbook }

pub fn front_page(frame: Frame, book: Playbook) -> Text {
  var lines = List<Html>(), plans = List<Html>()
  for number, line in book.subway.lines {
    link: Html = "<a href='./{layout.line_file(number)}'>{line.name} line</a>"
    lines.push("<li>{link}, from {line.station(0)} to {line.station(line.tunnels.size)}</li>\n")
  }

  for number, plan in book.plans {
    summary = plan_page.summary(book.subway, plan)
    plans.push("<tr><td>{layout.plan_link(number)}</td><td>{summary}</td></tr>\n")
  }

  frame.page(
    "Which line is blocked?",
    """
      <ul>
      {lines}</ul>
      <h2>Power sections</h2>
      {section_table(book.subway)}<h2>All plans</h2>
      {grid(["Plan", "Answer"], plans)}
      """,
  )
}

// Lets a planner see that the sections came out as meant, above all those that lines share.
fn section_table(subway: Network) -> Html {
  var feeds = Map<Text, List<Html>>()
  for line in subway.lines {
    var first = 0
    for at, tunnel in line.tunnels {
      if line.tunnels.get(at + 1)?.section == tunnel.section { continue }
      stretch = layout.place_text(line, :between(first, at + 1))
      feeds.get_or_insert(tunnel.section, []).push("<div>{line.name} line {stretch}</div>")
      first = at + 1
    }
  }

  grid(["Section", "Feeds"], feeds.map((section, stretches) => section_row(section, stretches)))
}

fn section_row(section: Str, stretches: [Html]) -> Html {
  "<tr><td>{section}</td><td>{stretches}</td></tr>\n"
}

pub fn line_page(frame: Frame, book: Playbook, number: Int) -> Text {
  line = book.subway.lines[number]
  own_entries = book.entries.filter(entry => entry.blockage.line == number)
  plan_of = Map.of(own_entries, entry => (entry.blockage, entry.plan))

  var headings: List<Text> = ["Blocked", "Power stays on", "Power is switched off"]
  headings.extend(lone_tracks(line).map(track => "Only {layout.track_text(line, track)}"))

  var jumps = List<Html>(), tables = List<Html>()
  for places in blockage.places(line).chunks_by(place => place.first_stop()) {
    stop = places[0].first_stop()
    rows = places.map(place => place_row(book, plan_of, number, place))
    jumps.push("<li><a href='#stop-{stop + 1}'>{line.station(stop)}</a></li>\n")
    tables.push("<h2 id='stop-{stop + 1}'>At or from {line.station(stop)}</h2>\n")
    tables.push(grid(headings.map(heading => heading[..]), rows))
  }

  frame.page(
    "{line.name} line",
    """
      <p>A blockage <em>between</em> two stations leaves their own platforms clear. If a platform is blocked too, take the stretch to the next station beyond it, if there is one.</p>
      {one_track_note(line)}<p>Choose the station at the blockage's {line.station(0)} end:</p>
      <ol>
      {jumps}</ol>
      {tables}
      """,
  )
}

// The tracks that may be blocked alone, each of which has a column.
fn lone_tracks(line: Line) -> List<Track> {
  if line.sharing is none { [] } else { copy Track.all }
}

fn one_track_note(line: Line) -> Html {
  if line.sharing is none { return "" }
  """
    <p>A terminal has no station beyond it. If its platform is blocked too, take the stretch that ends there, and <strong>always use the plan for both tracks</strong>. Where a cell gives two plans, that's the second.</p>
    <p>If only one track is blocked and the power stays on, use the column that names the <strong>blocked</strong> track. Where trains can't share the other, it leads to the plan for both tracks.</p>
    <p>With the power off, the plan under <em>Power is switched off</em> applies, even if only one track is blocked.</p>

    """
}

fn place_row(book: Playbook, plan_of: Map<Blockage, Int>, line: Int, place: Place) -> Html {
  subway = book.subway
  with_power = Blockage { line, place, power: :on }
  without_power = Blockage { line, place, power: :off }
  (on, off) = (link_for(plan_of, with_power), link_for(plan_of, without_power))
  name = layout.place_text(subway.lines[line], place)
  lone = lone_tracks(subway.lines[line])
    .map(track => lone_track_cell(book, plan_of, Blockage { ..with_power, only: track }))

  "<tr><td>{name}</td><td>{on}</td><td>{off} ({layout.power_text(subway, without_power)})</td>{lone}</tr>\n"
}

fn lone_track_cell(book: Playbook, plan_of: Map<Blockage, Int>, blocked: Blockage) -> Html {
  line = book.subway.lines[blocked.line]
  number = plan_for(plan_of, blocked)
  terminals = book.plans[number].lines[blocked.line].terminals_needed(line, blocked.place)
  if terminals.is_empty() { return "<td>{layout.plan_link(number)}</td>" }

  both_tracks = link_for(plan_of, Blockage { ..blocked, only: none })
  names = terminals.map(stop => line.station(stop)).join(" or ")
  "<td>{layout.plan_link(number)}, or {both_tracks} if the platform at {names} is blocked too</td>"
}

fn link_for(plan_of: Map<Blockage, Int>, blocked: Blockage) -> Html {
  layout.plan_link(plan_for(plan_of, blocked))
}

fn plan_for(plan_of: Map<Blockage, Int>, blocked: Blockage) -> Int {
  plan_of.get(blocked) else panic("every blockage has a plan")
}
