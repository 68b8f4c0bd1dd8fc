// What all of a playbook's pages have in common: their file names, their frame and their words.
import markup
import ./blockage { Blockage, Place }
import ./network { Line, Network, Track }
import ./notices

const style: Html = embed "style.html"

pub const index_file: Str = "index.html"

// Lines and plans are numbered from 1 wherever people see them.
pub fn line_file(line: Int) -> Text { "line-{line + 1}.html" }
pub fn plan_file(plan: Int) -> Text { "plan-{plan + 1}.html" }
pub fn messages_file(plan: Int) -> Text { "messages-{plan + 1}.csv" }
pub fn plan_title(plan: Int) -> Text { "Plan {plan + 1}" }

// Whether a playbook of any size might have a file of this name.
pub fn is_page_name(name: Str) -> Bool {
  if name == index_file { return true }
  digits = (name.cut('-').1 else "").cut('.').0
  if digits.to_int() is not some(number) or number < 1 { return false }
  [line_file(number - 1), plan_file(number - 1), messages_file(number - 1)].any(
    file => file == name
  )
}

expect is_page_name(each("index.html", "line-1.html", "plan-120.html", "messages-7.csv"))
expect not is_page_name(each("", "plan-0.html", "plan-01.html", "plan-1.html.bak", "plan-1.csv"))

// Plans are renumbered when the network changes, so `edition` lets people tell an old printout.
pub data Frame { network_name: Text, edition: Text }

pub fn Frame.page(self, title: Str, body: Html) -> Text {
  page: Html = """
    <!doctype html>
    <html lang="en">
    <head>
    <meta charset="utf-8">
    <meta name="viewport" content="width=device-width, initial-scale=1">
    <title>{title} - {@network_name}</title>
    {style}</head>
    <body>
    <nav><a href="./{index_file}">{@network_name} blockage playbook</a></nav>
    <h1>{title}</h1>
    {body}
    <footer>Edition {@edition}. Only use pages of the same edition together.</footer>
    </body>
    </html>

    """

  page.into_text()
}

pub fn grid(headings: [Str], rows: [Html]) -> Html {
  cells = headings.map(heading => heading_cell(heading))
  "<table>\n<thead><tr>{cells}</tr></thead>\n<tbody>\n{rows}</tbody>\n</table>\n"
}

fn heading_cell(heading: Str) -> Html { "<th>{heading}</th>" }

pub fn plan_link(plan: Int) -> Html { "<a href='./{plan_file(plan)}'>{plan_title(plan)}</a>" }

pub fn place_text(line: Line, place: Place) -> Text {
  match place {
    :at(stop) => "at {line.station(stop)}"
    :between(first, last) => notices.between(line, first, last)
  }
}

pub fn track_text(line: Line, track: Track) -> Text { "the track to {line.destination(track)}" }

pub fn power_text(subway: Network, blockage: Blockage) -> Text {
  if blockage.power == :on { "on" } else { "off in {blockage.dead_sections(subway).join(", ")}" }
}
