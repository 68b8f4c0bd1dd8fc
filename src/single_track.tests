import ./network { clock_text }
import ./network_file
import ./samples { five_stations }

// The sample's line, with these crossovers at its first four stations. Commas part a station's.
fn line_with(a: Str = "turn 4", b: Str = "turn 4", c: Str = "", d: Str = "turn 4") -> Line {
  var text = Text(five_stations).replace("\ncrossover turn 4\ntunnel", "\ntunnel")
  for (station, crossovers) in [("A", a), ("B", b), ("C", c), ("D", d)] {
    rows = crossovers.split(',').filter(row => not row.is_empty()).map(row => "crossover {row}\n")
    text = text.replace("station {station}\n", "station {station}\n{rows.join("")}")
  }

  network_file.read(text).subway.lines[0]
}

fn stretch_for(line: Line, place: Place) -> Text {
  stretch = shortest_stretch(line, place) else return "none"
  names = [stretch.first_crossing, stretch.last_crossing].map(crossing => {
    "{line.station(crossing.stop)} {crossing.crossover.side.map(side => side.name) else "station"}"
  })

  "{line.station(stretch.first)} to {line.station(stretch.last)}, by {names.join(" and ")}"
}

test "the single track runs between the nearest crossovers on each side" {
  expect stretch_for(line_with(), :between(0, 1)) == "A to B, by A station and B station"
  expect stretch_for(line_with(), each(:between(1, 2), :at(2), :between(1, 3)))
    == "B to D, by B station and D station"
}

test "a crossover in a blocked station can't be used" {
  expect stretch_for(line_with(), each(:at(1), :between(0, 2)))
    == "A to D, by A station and D station"
  expect stretch_for(line_with(), each(:at(0), :at(4))) == "none"
}

test "a crossover in a blocked tunnel can't be used" {
  expect stretch_for(line_with(b: "turn 4 side after"), :between(1, 2)).starts_with("A to D")
  expect stretch_for(line_with(d: "turn 4 side before"), :at(2)).starts_with("B to E")
  expect stretch_for(line_with(a: "turn 4 side after"), :between(0, 1)) == "none"
}

test "a crossover that only takes trains from one side can't be used" {
  from = each("before", "after")
  expect stretch_for(line_with(c: "turn 4 from {from}"), :between(1, 2)).starts_with("B to D")
  expect stretch_for(line_with(a: "turn 4 from after"), :between(0, 1)) == "none"
}

test "a crossover in a tunnel makes that whole tunnel part of the stretch" {
  expect stretch_for(line_with(c: "turn 4 side after"), :between(1, 2))
    == "B to D, by B station and C after"
  expect stretch_for(line_with(b: "", c: "turn 4 side before"), :between(2, 3))
    == "B to D, by C before and D station"
}

test "of crossovers that give the same stretch, the first listed is used" {
  expect stretch_for(line_with(b: "turn 4 side before"), :at(2))
    == "A to D, by A station and D station"
  expect stretch_for(line_with(b: "turn 9 side after,turn 1"), :between(2, 3))
    == "B to D, by B after and D station"
  expect stretch_for(line_with(b: "turn 4 side before,turn 4"), :at(2))
    == "B to D, by B station and D station"
}

fn service_for(text: Str, place: Place) -> Service? {
  subway = network_file.read(text).subway
  line = subway.lines[0]
  open = Blockage { line: 0, place, power: :on }.open_tunnels(subway, 0)
  through_service(line, try line.sharing, open, try shortest_stretch(line, place))
}

fn planned(text: Str, place: Place) -> Text {
  service = service_for(text, place) else return "none"
  "{service.trains} every {clock_text(service.interval)}"
}

test "the interval lets a train through each way, with a margin after each" {
  expect planned(five_stations, :at(2)) == "3 every 10:00"
  expect planned(five_stations.replace("margin 1", "margin 0:01"), :at(2)) == "5 every 8:02"
}

test "a train that waits for its turn is counted" {
  // The round trip is 28:00, which four trains could keep up if they never had to wait.
  expect planned(five_stations, :between(0, 1)) == "5 every 8:00"
}

test "trains never run more often than normal, or than a terminal can turn them" {
  expect planned(five_stations.replace("every 4", "every 9"), :between(0, 1)) == "none"
  slow = five_stations.replace("every 4", "every 9").replace("station E", "station E spares 2")
  expect planned(slow, :between(0, 1)) == "4 every 9:00"

  // A's quick crossover lies in the blocked tunnel.
  text = five_stations.replace(
    "A\ncrossover turn 4",
    "A\ncrossover turn 4 side after\ncrossover turn 11",
  )
  expect planned(text, :between(0, 1)) == "4 every 11:00"
  expect service_for(text, :between(0, 1))?.first.crossover == Crossover { turn: 660 }
  expect service_for(text, :at(2))?.first.crossover == Crossover { turn: 240, side: :after }
}

test "an interval may be just at the line's limit" {
  expect planned(five_stations.replace("single-track 12", "single-track 10"), :at(2)) != "none"
  expect planned(five_stations.replace("single-track 12", "single-track 9:59"), :at(2)) == "none"
}

test "a shortage of trains sets the interval, and spares inside the stretch don't help" {
  // Normal service takes 4 trains, and one may be caught on the closed track.
  text = five_stations.replace("every 4", "every 7").replace("margin 1", "margin 0:01")
  expect planned(text, :at(2)) == "3 every 9:30"
  expect planned(text.replace("station C", "station C spares 2"), :at(2)) == "3 every 9:30"
  end = each("B", "D")
  expect planned(text.replace("station {end}", "station {end} spares 2"), :at(2)) == "5 every 8:02"
}

test "there's no service if the line's only train may be caught" {
  text =
    five_stations.replace("every 4", "every 30").replace("single-track 12", "single-track 1440")
  expect planned(text, :at(2)) == "none"
  expect planned(text.replace("station A", "station A spares 1"), :at(2)) == "1 every 30:00"
}
