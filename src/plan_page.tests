import ./blockage { Place }
import ./model_pages
import ./network_file
import ./notices { Sentence }
import ./playbook { Playbook }
import ./samples { random_network, riverton, riverton_text }

fn page_for(subway: Network, place: Place) -> Text {
  blockage = Blockage { line: 0, place, power: :off }
  answer = plan.respond(subway, blockage)
  frame = Frame { network_name: subway.name, edition: "test" }
  page(frame, subway, 6, answer, [blockage], notices.for_plan(subway, answer))
}

test "a page gives the trains, the buses and the blockages" {
  text = page_for(riverton(), :at(5))
  expect text.contains("<h1>Plan 7</h1>")
  expect text.contains(
    "Red line: no trains between Central and Riverside. Blue line: no trains between Museum and City Hall."
  )
  expect text.contains(
    "<td>between Airport and Central</td><td>4:00</td><td>8 (spares: 2 at Airport)</td>"
  )
  expect text.contains("Riverside: crossover on the University side, 5:00 to turn")
  expect text.contains("Central: crossover in the station, 4:00 to turn")
  expect text.contains("This takes 14 of the line's 17 trains.")
  expect text.contains("(12:00 each way)</td><td>5:00</td><td>6</td><td>Central, Riverside</td>")
  expect text.contains("Normal service: Green.")
  expect text.contains("<td>Red</td><td>at Old Town</td><td>off in Downtown</td>")
}

test "every plan's page gives the model's trains, buses and stations" (seed: u32) {
  set_time_limit(120s)
  subway = random_network(seed)
  frame = Frame { network_name: "Metro", edition: "test" }
  for each_plan in Playbook(subway).plans {
    text = page(frame, subway, 0, each_plan, [], notices.for_plan(subway, each_plan))
    rows = model_pages.rows_as_read(text)
    stations_at = rows.find("Stations") else panic("it lists the stations")
    expect rows[2] == model_pages.summary(subway, each_plan)
    expect rows[4..stations_at] == model_pages.service_rows(subway, each_plan)
    expect rows[stations_at + 2..rows.size - 3] == model_pages.station_rows(subway, each_plan)
  }
}

test "a page says when nothing can run" {
  subway = network_file.read("""
    network Tiny
    buses every 5 turn 1
    line A every 5 trains 2
    station X
    crossover turn 2
    tunnel run 2 bus 5 power P
    station Y bus-stop no
    crossover turn 2
    """).subway

  text = page_for(subway, :at(0))
  expect text.contains("No trains can run.") and text.contains("No buses can run")
  expect text.contains("<div>X</div><div>Y</div></td><td><span class='closed'>")
}

test "a name can't add markup to a page" {
  text = page_for(network_file.read(riverton_text().replace("Central", "<b>&")).subway, :at(5))
  expect text.contains("&lt;b&gt;&amp;") and not text.contains("<b>")
}

test "a name can't put a formula in the file of messages" {
  notice = Notice { station: "=1+1", status: :closed, advice: [] }
  expect csv.rows(messages([notice], none), ',')[1][0] == "'=1+1"
}

test "the page and the file list each station once, with its status and message" (
  seed: u32,
  stop: u8,
) {
  subway = random_network(seed)
  place: Place = :at(Int(stop) % subway.lines[0].stops.size)
  stations =
    notices.for_plan(subway, plan.respond(subway, Blockage { line: 0, place, power: :off }))
  expect csv.rows(messages(stations, none), ',')[1..] == stations.map(notice => cells(notice))

  rows = page_for(subway, place).lines()
  for notice in stations {
    name: Html = "<div>{notice.station}</div>"
    [row] = rows.filter(row => row.contains(name.text())) else panic("not once")
    message: Html = "{notice.message()}"
    expect row.ends_with(">{status_text(notice.status)}</span></td><td>{message.text()}</td></tr>")
  }
}

fn cells(notice: Notice) -> List<Text> { [notice.station, notice.status.name, notice.message()] }

test "a file of messages tells a spreadsheet that it's UTF-8" {
  notice = Notice { station: "Café", status: :closed, advice: [] }
  expect messages([notice], none).starts_with("\u{feff}station,status,message\r\nCafé,closed,")
}

// Returns a notice's row as it's read from a file of messages.
fn row_in_file(notice: Notice, size: DisplaySize?) -> List<Text> {
  csv.rows(messages([notice], size), ',')[1]
}

test "the apostrophe that stops a formula takes room on a display" {
  running: Text = "Trains are running from this station."
  long = " {"x".repeat(80)}."
  advice: List<Sentence> = [Sentence { text: long }, Sentence { text: " Use Pier 1,+2 instead." }]
  notice = Notice { station: "A", status: :train, advice }
  expect notice.message().char_count() == 142
  expect row_in_file(notice, 143)[3] == "{running}{long} Use Pier 1,'+2 instead."
  expect row_in_file(notice, 142)[3] == running + long
}

// Each of these means something to a spreadsheet or to a CSV file.
const signs: List<Text> = [",", ";", "=", "+", "-", "@", "'", "\"", " ", ".", "5", "é", ",=", ";-"]

test "whatever is in a name, a display cell fits and leaves the other cells alone" (
  picks: List<u8>,
) {
  name = picks.first_items(8).map(pick => signs[Int(pick) % signs.size]).join("")
  texts: List<Text> = [" {"x".repeat(70)} {name}.", " {name} or {name}.", " Use {name}."]
  sentences = texts.map(text => Sentence { text })
  notice = Notice { station: name, status: :train, advice: sentences }
  plain = row_in_file(notice, none)
  cuts =
    [0, 1, 2, 3].map(kept => row_in_file(Notice { ..notice, advice: sentences[..kept] }, none)[2])
  for size in 120..=max(120, plain[2].char_count()) {
    row = row_in_file(notice, size)
    expect row[..3] == plain
    expect row[3] == cuts.last_where(cut => cut.char_count() <= size)
  }
}
