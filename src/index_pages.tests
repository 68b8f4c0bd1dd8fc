import ./model
import ./model_messages { between }
import ./model_pages { as_read }
import ./samples { random_network, riverton }

fn frame() -> Frame { Frame { network_name: "Metro", edition: "test" } }

test "the front page leads to each line and plan, and shows what each section feeds" {
  book = Playbook(riverton())
  text = front_page(frame(), book)
  expect text.contains("line-2.html'>Blue line</a>, from Harbor to Lakeside")
  expect text.count("plan-") == book.plans.size
  expect text.contains(
    "<td>Downtown</td><td><div>Red line between Central and Riverside</div>"
      + "<div>Blue line between Museum and City Hall</div></td>"
  )
}

test "each power section is listed once, with just the track that it feeds" (seed: u32) {
  subway = random_network(seed)
  var expected: List<Text> = ["Section | Feeds"]
  for section in subway.lines.flat_map(line => line.tunnels.map(tunnel => tunnel.section)) {
    feeds = subway.lines.flat_map(line => {
      fed = model.stretches(line, tunnel => line.tunnels[tunnel].section == section)
      fed.map(((from, to)) => "{line.name} line {between(line, from, to)}")
    })

    expected.push_unique("{section} | {feeds.join("; ")}")
  }

  rows = section_table(subway).text().lines().map(row => as_read(row))
  expect rows.filter(row => not row.is_empty()) == expected
}

fn column_of(blocked: Blockage) -> Int {
  match blocked.only {
    none => if blocked.power == :on { 2 } else { 3 }
    some(:to_first) => 4
    some(:to_last) => 5
  }
}

test "a line's page leads from each blockage to its plan" (seed: u32) {
  book = Playbook(random_network(seed))
  for number, line in book.subway.lines {
    rows = line_page(frame(), book, number)
      .lines()
      .filter(row => row.starts_with("<tr>"))
      .map(row => Text(row))
    entries = book.entries.filter(entry => entry.blockage.line == number)
    expect (if line.sharing is none { 2 } else { 4 }) * rows.size == entries.size
    for entry in entries {
      start: Html = "<tr><td>{layout.place_text(line, entry.blockage.place)}</td>"
      row = rows.first_where(row => row.starts_with(start.text())) else panic("it has no row")
      cell = row.split_text("<td>").list()[column_of(entry.blockage)]
      expect cell.contains("/plan-{entry.plan + 1}.html'>Plan {entry.plan + 1}<")
    }
  }
}
