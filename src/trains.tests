import ./network { clock_text }
import ./network_file
import ./samples { riverton_text }

// Takes the tunnels as = for open and x for closed.
fn planned(line_number: Int, tunnels: Str, text: Str = riverton_text()) -> List<Text> {
  line = network_file.read(text).subway.lines[line_number]
  services(line, tunnels.bytes.map(byte => byte == '=')).map(service => {
    ends = "{line.station(service.first.stop)} to {line.station(service.last.stop)}"
    "{ends}, {service.trains} every {clock_text(service.interval)}"
  })
}

test "an open line runs its normal service" {
  expect planned(0, "=========") == ["Airport to Hilltop, 14 every 4:00"]
}

test "trains turn at the last crossover on each side of a blockage" {
  expect planned(0, "====x====")
    == ["Airport to Central, 8 every 4:00", "Riverside to Hilltop, 6 every 5:00"]
}

test "a slow crossover sets the interval" {
  expect planned(0, "==x======")[0] == "Airport to Fairground, 5 every 4:30"
}

test "a shortage of trains sets the interval" {
  // The round trip takes 21:00, and only three trains are sure to be on this side.
  expect planned(1, "==xx==")[0] == "Harbor to Museum, 3 every 7:00"
}

test "a piece that's cut off at both ends counts each track's trains apart" {
  // Each track takes 7:00, and so is only sure to have one of the trains that are 4:00 apart.
  expect planned(0, "x=======x") == ["Fairground to Riverside, 2 every 12:00"]
}

test "a crossover in a closed tunnel can't be used" {
  expect planned(0, "=======x=")[0].starts_with("Airport to Riverside")
  expect planned(0, "======x==")[0].starts_with("Airport to Central")
  expect planned(0, "x========")[0].starts_with("Fairground to Hilltop")
  expect planned(0, "=x=======")[0].starts_with("Central to Hilltop")
}

test "a one-way crossover only ends the service on its own side" {
  expect planned(0, "xxxxxxx==") == ["University to Hilltop, 4 every 5:00"]
  expect planned(0, "=======xx") == ["Airport to Riverside, 8 every 5:00"]
}

test "open track has no service without two crossovers and a train" {
  expect planned(2, "=x") == []
  expect planned(1, "xxxx=x") == []
  expect planned(0, "xxxxxxxxx") == []
}

// The example, with sidings at this station that hold many trains but take long to turn each.
fn with_sidings_at(station: Str) -> Text {
  riverton_text().replace("station {station}\n", "station {station}\ncrossover turn 20 berths 10\n")
}

test "slow sidings aren't used where a quick crossover lets trains run more often" {
  expect planned(1, "==xx==", with_sidings_at("Museum"))[0] == "Harbor to Museum, 3 every 7:00"
}

test "slow sidings at a terminal don't make a line too short of trains to be accepted" {
  expect planned(1, "======", with_sidings_at("Harbor")) == planned(1, "======")
}

test "a piece doesn't count on trains in a terminal's sidings, which normal service needn't use" {
  text = with_sidings_at("Harbor").replace("trains 10", "trains 20")
  expect trains_on_piece(network_file.read(text).subway.lines[1], 0, 2) == 3
}

test "sidings are used where they let trains run more often" {
  text =
    with_sidings_at("Museum").replace("Harbor", "Harbor spares 9").replace("trains 10", "trains 19")
  expect planned(1, "==xx==", text)[0] == "Harbor to Museum, 7 every 5:00"
}
