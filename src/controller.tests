// Plays a controller who looks up every blockage in a playbook that has been written to a folder.
// It only knows the network and index.html, and finds the rest by reading rows and following links.
import csv
import server/scenarios { read_file }
import ./blockage { Blockage, Place, Power }
import ./model { services_of }
import ./model_messages { between, terminal }
import ./model_pages { as_read, rows_as_read }
import ./network { Line, Network, Track }
import ./plan { LinePlan, Plan }

data Link { target: Text, label: Text }

// `blockages` are the index's ways to this page, worded as the page should list them.
data Visit { link: Link, plan: Plan, blockages: List<Text> = [] }

pub fn look_up_every_blockage(subway: Network, folder: Str) {
  index = opened(folder, "./index.html")
  var visits = Map<Text, Visit>()
  for number, line in subway.lines {
    ends = "from {line.stops[0].station} to {line.stops[line.stops.size - 1].station}"
    line_page = opened(folder, link_in(row_reading(index, "{line.name} line, {ends}")).target)
    expect rows_as_read(line_page)[1] == "{line.name} line"
    cells = cells_by_blockage(subway, number, line_page)
    for blockage, cell in cells {
      (link, plan) = (link_in(cell), model.answer(subway, blockage))
      edit visit = visits.get_or_insert(link.target, Visit { link, plan })
      expect visit.plan == plan and visit.link == link
      var place = place_words(line, blockage.place)
      if blockage.only is some(track) { place.add(", only the track to {terminal(line, track)}") }
      match terminals_at_risk(line, blockage.place, plan.lines[number]) {
        [one] => place.add(", with the platform at {one} clear")
        [first, last] => place.add(", with the platforms at {first} and {last} clear")
        else => {}
      }

      visit.blockages.push("{line.name} | {place} | {power_words(subway, blockage)}")
    }

    look_up_blocked_platforms(line, cells, visits)
  }

  // Blockages with the same answer share a page, and the index lists each page once.
  expect Set.of(visits.map((_, visit) => visit.plan)).size == visits.size
  expect rows_as_read(index).count(row => row.starts_with("Plan ")) == visits.size + 1
  for _, visit in visits {
    listed = row_reading(index, "{visit.link.label} | {model_pages.summary(subway, visit.plan)}")
    expect link_in(listed) == visit.link
    check_page(subway, folder, visit)
  }
}

// The terminals at which a stretch ends, if its plan works on one track.
fn terminals_at_risk(line: Line, place: Place, plan: LinePlan) -> List<Text> {
  var names = List<Text>()
  if plan is :one_track(_) and place is :between(first, last) {
    if first == 0 { names.push(terminal(line, :to_first)) }
    if last == line.stops.size - 1 { names.push(terminal(line, :to_last)) }
  }

  names
}

const terminal_note: Text = "A terminal has no station beyond it. If its platform is blocked too, take the stretch that ends there, and always use the plan for both tracks. Where a cell gives two plans, that's the second."
const power_off_note: Text = "With the power off, the plan under Power is switched off applies, even if only one track is blocked."

// Returns the HTML of each blockage's cell.
fn cells_by_blockage(subway: Network, number: Int, line_page: Str) -> Map<Blockage, Text> {
  line = subway.lines[number]
  _ = row_reading(line_page, "Choose the station at the blockage's {line.stops[0].station} end:")
  tracks: List<Track> = if line.sharing is none { [] } else { [:to_first, :to_last] }
  track_headings = tracks.map(track => " | Only the track to {terminal(line, track)}").join("")
  for note in [terminal_note, power_off_note] {
    expect rows_as_read(line_page).has(note) == (line.sharing is not none)
  }

  var found = Map<Blockage, Text>()
  for first, stop in line.stops {
    anchor = link_in(row_reading(line_page, stop.station)).target.trim_prefix("#")
    onward = line_page.cut_text("<h2 id='{anchor}'>").1 else panic("the link leads nowhere")
    rows = onward.cut_text("</table>").0.lines().filter(row => not as_read(row).is_empty())
    expect as_read(rows[0]) == "At or from {stop.station}"
    expect as_read(rows[1]) == "Blocked | Power stays on | Power is switched off{track_headings}"
    expect rows.size == 2 + line.stops.size - first

    for last in first..line.stops.size {
      place: Place = if last == first { :at(first) } else { :between(first, last) }
      with_power = Blockage { line: number, place, power: :on }
      without_power = Blockage { line: number, place, power: :off }
      row = rows[2 + last - first]
      cells = row.split_text("</td><td>").list()
      (on, off) = (link_in(cells[1]), link_in(cells[2]))
      dead = power_words(subway, without_power)
      var words = "{place_words(line, place)} | {on.label} | {off.label} ({dead})"
      found[with_power] = cells[1]
      found[without_power] = cells[2]
      for at, track in tracks {
        (one_track, cell) = (Blockage { ..with_power, only: track }, cells[3 + at])
        found[one_track] = cell
        words.add(" | {link_in(cell).label}")
        names = terminals_at_risk(line, place, model.answer(subway, one_track).lines[number])
        if names.is_empty() { continue }
        words.add(", or {on.label} if the platform at {names.join(" or ")} is blocked too")
        expect link_to_follow(cell, names) == on
      }

      expect as_read(row) == words
    }
  }

  found
}

// Blocks each run of platforms with the track between them, in each column, and does as the line's
// page says. No train may then be sent into any of those platforms.
fn look_up_blocked_platforms(line: Line, cells: Map<Blockage, Text>, visits: Map<Text, Visit>) {
  for listed, _ in cells {
    :between(first, last) = listed.place else continue
    for (from, to) in [(first, last), (first + 1, last), (first, last - 1)] {
      wider: Place = :between(max(from - 1, 0), min(to + 1, line.tunnels.size))
      cell = cells.get(Blockage { ..listed, place: wider }) else panic("every stretch has a row")
      link = link_to_follow(cell, line.stops[from..=to].map(stop => stop.station))
      plan = (visits.get(link.target) else panic("it leads to a plan")).plan.lines[listed.line]
      for stop in from..=to { expect not sends_trains_into(plan, stop, listed.only) }
    }
  }
}

// A cell may end with another plan, for when a platform that it names is blocked too.
fn link_to_follow(cell: Str, blocked_stations: [Text]) -> Link {
  other = cell.cut_text(", or ").1 else return link_in(cell)
  condition = as_read(other).trim_suffix(" is blocked too")
  names = condition.cut_text(" if the platform at ").1 else panic("it says when")
  applies = names.split_text(" or ").any(name => blocked_stations.any(station => station == name))
  link_in(if applies { other } else { cell })
}

// `track` is the platform's, or none for either of the stop's platforms.
fn sends_trains_into(plan: LinePlan, stop: Int, track: Track?) -> Bool {
  if plan is :one_track(single) and single.stretch.first < stop < single.stretch.last {
    return track is none or track == single.open_track
  }

  services_of(plan).any(service => service.first.stop <= stop <= service.last.stop)
}

// Returns the HTML that the first line's index has in this row and column.
pub fn cell_for_row(folder: Str, place: Str, heading: Str) -> Text {
  rows = opened(folder, "./line-1.html").lines().map(row => Text(row))
  headings = rows.first_where(row => row.starts_with("<thead>")) else panic("there's a table")
  column = as_read(headings).split_text(" | ").list().find(heading) else panic("no such column")
  row = rows.first_where(row => as_read(row).starts_with("{place} | ")) else panic("no such row")
  row.split_text("</td><td>").list()[column]
}

// Returns the rows of the page that this cell leads to first.
pub fn page_for_row(folder: Str, place: Str, heading: Str) -> List<Text> {
  rows_as_read(opened(folder, link_in(cell_for_row(folder, place, heading)).target))
}

fn check_page(subway: Network, folder: Str, visit: Visit) {
  page = opened(folder, visit.link.target)
  messages = link_in(page.cut_text("The same messages").1 else panic("it links to its messages"))
  expect messages.target == "./{messages.label}"

  var expected: List<Text> = [
    "{subway.name} blockage playbook",
    visit.link.label,
    model_pages.summary(subway, visit.plan),
    "First check that your blockage is one that this plan answers.",
  ]
  expected.extend(model_pages.service_rows(subway, visit.plan))
  expected.extend(["Stations", "The same messages, with a row for each station: {messages.label}"])
  expected.extend(model_pages.station_rows(subway, visit.plan))
  expected.extend(["Blockages that this plan answers", "Line | Blocked | Power"])

  rows = rows_as_read(page)
  expect rows.first_items(expected.size) == expected
  expect rows[expected.size..rows.size - 1].sorted() == visit.blockages.sorted()

  records = csv.rows(opened(folder, messages.target), ',')
  expect records == model_pages.messages_file(subway, visit.plan)
}

fn place_words(line: Line, place: Place) -> Text {
  match place {
    :at(stop) => "at {line.stops[stop].station}"
    :between(first, last) => between(line, first, last)
  }
}

fn power_words(subway: Network, blockage: Blockage) -> Text {
  if blockage.power == :on { return "on" }
  var sections = List<Text>()
  for tunnel in model.blocked_tunnels(subway, blockage) {
    sections.push_unique(subway.lines[blockage.line].tunnels[tunnel].section)
  }

  "off in {sections.join(", ")}"
}

fn opened(folder: Str, target: Str) -> Text {
  name = target.strip_prefix("./") else panic("a link leaves the folder")
  read_file("{folder}/{name}") else panic("a link leads nowhere")
}

// Returns the HTML of the one row that reads as this.
fn row_reading(page: Str, words: Str) -> Text {
  rows = page.lines().filter(row => as_read(row) == words)
  expect (words, rows.size) == (words, 1)
  rows[0]
}

// Returns the first link in some HTML.
fn link_in(markup: Str) -> Link {
  (tag, rest) = (markup.cut_text("<a href=").1 else panic("there's no link")).cut('>')
  Link { target: tag[1..tag.size - 1], label: as_read((rest else "").cut_text("</a>").0) }
}
