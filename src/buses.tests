import ./network_file
import ./samples { riverton, riverton_text }

// Takes the tunnels as = for open and x for closed, and returns the stations that each route calls
// at.
fn planned(line: Line, tunnels: Str) -> List<Text> {
  services = trains.services(line, tunnels.bytes.map(byte => byte == '='))
  routes(line, services).map(route => {
    stops = List.filled_by(line.stops.size, stop => stop).filter(stop => route.calls_at(line, stop))
    stops.map(stop => line.station(stop)).join(", ")
  })
}

fn red_without_bus_stop_at(station: Str) -> Line {
  text = riverton_text().replace("station {station}", "station {station} bus-stop no")
  network_file.read(text).subway.lines[0]
}

test "buses run from the end of one service to the start of the next" {
  red = riverton().lines[0]
  expect planned(red, "=========") == []
  expect planned(red, "====x====") == ["Central, Riverside"]
  expect planned(red, "x=======x")
    == ["Airport, Cargo Village, Fairground", "Riverside, University, Hospital, Hilltop"]
}

test "a line with no trains has one route from end to end" {
  expect planned(riverton().lines[2], "=x") == ["University, Botanic Garden, Zoo"]
}

test "a bus goes on to a station where passengers can change to the train" {
  expect planned(red_without_bus_stop_at("Central"), "====x====") == ["St Anne's, Riverside"]
}

test "a bus stops short of a terminal that has no bus stop" {
  expect planned(red_without_bus_stop_at("Airport"), "x========") == ["Cargo Village, Fairground"]
}

test "there are enough buses for a round trip" {
  subway = riverton()
  route = Route { first: 4, last: 6 }
  expect route.driving_time(subway.lines[0]) == 720
  expect route.buses_needed(subway.lines[0], subway.buses) == 6
  expect route.buses_needed(subway.lines[0], Buses { interval: 299, turn: 180 }) == 7
}
