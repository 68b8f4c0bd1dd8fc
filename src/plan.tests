import ./blockage { Place, Power }
import ./samples { riverton }

fn on_red(place: Place, power: Power) -> Plan {
  respond(riverton(), Blockage { line: 0, place, power })
}

fn two_tracks(plan: Plan, line: Int) -> TwoTracks {
  :two_tracks(running) = plan.lines[line] else panic("no line of the example shares a track")
  running
}

// Draws each line's stops as t for train, b for bus and c for closed.
fn drawn(plan: Plan) -> Text {
  var drawing = List<Text>()
  for number, line in riverton().lines {
    statuses = List.filled_by(line.stops.size, stop => plan.lines[number].status(line, stop))
    drawing.push(statuses.map(status => status.name.first_bytes(1)).join(""))
  }

  drawing.join(" ")
}

test "a blockage with the power on only changes its own line" {
  plan = on_red(:at(4), :on)
  expect drawn(plan) == "tttbbctttt ttttttt ttt"
  expect two_tracks(plan, 0).gaps(riverton().lines[0]) == [(2, 6)]
  expect plan.lines[1].is_normal(riverton().lines[1])
}

test "switching off a shared section shortens the other line too" {
  plan = on_red(:between(5, 6), :off)
  expect drawn(plan) == "tttttctttt tttbttt ttt"
  expect two_tracks(plan, 1).gaps(riverton().lines[1]) == [(2, 4)]
}

test "a line that's blocked from end to end has only buses" {
  plan = on_red(:between(0, 9), :on)
  expect drawn(plan) == "bbbbbcbbbb ttttttt ttt"
  expect two_tracks(plan, 0).gaps(riverton().lines[0]) == [(0, 9)]
  expect two_tracks(plan, 0).trains_needed() == 0
}
