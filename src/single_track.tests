import ./network_file
import ./samples { five_stations }

// The sample's line, with these crossovers at its first four stations. Commas part a station's.
fn line_with(a: Str = "turn 4", b: Str = "turn 4", c: Str = "", d: Str = "turn 4") -> Line {
  var text = Text(five_stations).replace("\ncrossover turn 4\ntunnel", "\ntunnel")
  for (station, crossovers) in [("A", a), ("B", b), ("C", c), ("D", d)] {
    rows = crossovers.split(',').filter(row => not row.is_empty()).map(row => "crossover {row}\n")
    text = text.replace("station {station}\n", "station {station}\n{rows.join("")}")
  }

  network_file.read(text).lines[0]
}

fn stretch_for(line: Line, place: Place) -> Text {
  stretch = shortest_stretch(line, place) else return "none"
  names = [stretch.first_crossing, stretch.last_crossing].map(crossing => {
    "{line.station(crossing.stop)} {crossing.crossover.side.map(side => side.name) else "station"}"
  })

  "{line.station(stretch.first)} to {line.station(stretch.last)}, by {names.join(" and ")}"
}

test "the single track runs between the nearest crossovers on each side" {
  expect stretch_for(line_with(), :between(0, 1)) == "A to B, by A station and B station"
  expect stretch_for(line_with(), each(:between(1, 2), :at(2), :between(1, 3)))
    == "B to D, by B station and D station"
}

test "a crossover in a blocked station can't be used" {
  expect stretch_for(line_with(), each(:at(1), :between(0, 2)))
    == "A to D, by A station and D station"
  expect stretch_for(line_with(), each(:at(0), :at(4))) == "none"
}

test "a crossover in a blocked tunnel can't be used" {
  expect stretch_for(line_with(b: "turn 4 side after"), :between(1, 2)).starts_with("A to D")
  expect stretch_for(line_with(d: "turn 4 side before"), :at(2)).starts_with("B to E")
  expect stretch_for(line_with(a: "turn 4 side after"), :between(0, 1)) == "none"
}

test "a crossover that only takes trains from one side can't be used" {
  from = each("before", "after")
  expect stretch_for(line_with(c: "turn 4 from {from}"), :between(1, 2)).starts_with("B to D")
  expect stretch_for(line_with(a: "turn 4 from after"), :between(0, 1)) == "none"
}

test "a crossover in a tunnel makes that whole tunnel part of the stretch" {
  expect stretch_for(line_with(c: "turn 4 side after"), :between(1, 2))
    == "B to D, by B station and C after"
  expect stretch_for(line_with(b: "", c: "turn 4 side before"), :between(2, 3))
    == "B to D, by C before and D station"
}

test "of crossovers that give the same stretch, the first listed is used" {
  expect stretch_for(line_with(b: "turn 4 side before"), :at(2))
    == "A to D, by A station and D station"
  expect stretch_for(line_with(b: "turn 9 side after,turn 1"), :between(2, 3))
    == "B to D, by B after and D station"
  expect stretch_for(line_with(b: "turn 4 side before,turn 4"), :at(2))
    == "B to D, by B station and D station"
}
