fn stop_with(crossovers: [Crossover]) -> Stop { Stop { station: "A", crossovers: copy crossovers } }

test "a crossover beyond the platform needs the tunnel that it lies in" {
  stop = stop_with([Crossover { turn: 240, side: :after }])
  expect stop.usable_crossovers(:before, is_open_before: true, is_open_after: false) == []
  expect stop.usable_crossovers(:before, is_open_before: true, is_open_after: true)
    == stop.crossovers
  expect stop.usable_crossovers(:after, is_open_before: false, is_open_after: true)
    == stop.crossovers
  expect stop.usable_crossovers(:after, is_open_before: true, is_open_after: false) == []
}

test "a one-way crossover only takes trains from its side" {
  stop = stop_with([Crossover { turn: 240, from: :before }])
  expect stop.usable_crossovers(:before, is_open_before: true, is_open_after: false)
    == stop.crossovers
  expect stop.usable_crossovers(:after, is_open_before: true, is_open_after: true) == []
}

test "normal service turns by the quickest crossover that can turn it often enough" {
  terminal = stop_with([Crossover { turn: 300, berths: 2 }, Crossover { turn: 200 }])
  expect terminal_turn(terminal, :after, 200) == 200
  expect terminal_turn(terminal, :after, 199) == 300
  expect terminal_turn(terminal, :after, 149) fails :turns_too_slowly("A", 150)
}

// A round trip takes 2 * 6:00 of running and 2 * 4:00 of turning.
fn shuttle(interval: Seconds, trains: Count, spares: Count = 0) -> Line {
  terminal = stop_with([Crossover { turn: 240 }])
  stops = [terminal, Stop { ..terminal, station: "B", spares }]
  Line.new("Red", interval, trains, copy stops, [Tunnel { run: 360, bus: 600, section: "R" }])
}

test "a line has to be able to run its normal service" {
  expect shuttle(240, 5).first_turn == 240
  expect shuttle(240, 4) fails :too_few_trains(5, 0)
  expect shuttle(240, 5, spares: 1) fails :too_few_trains(5, 1)
  expect shuttle(239, 9) fails :turns_too_slowly("A", 240)
  expect Line.new("Red", 240, 9, [stop_with([])], []) fails :too_short
}

expect clock_text(65) == "1:05" and clock_text(3600) == "60:00"
