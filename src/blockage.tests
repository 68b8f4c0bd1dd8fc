import ./samples { riverton }

// Draws each line's tunnels, with = for one that's open and x for one that isn't.
fn drawn(line: Int, place: Place, power: Power) -> Text {
  subway = riverton()
  blockage = Blockage { line, place, power }
  lines = List.filled_by(subway.lines.size, each_line => {
    blockage.open_tunnels(subway, each_line)
      .map(is_open => if is_open { "=" } else { "x" })
      .join("")
  })

  lines.join(" ")
}

test "every station and every stretch might be blocked" {
  expect places(riverton().lines[2])
    == [:at(0), :between(0, 1), :between(0, 2), :at(1), :between(1, 2), :at(2)]
}

test "with the power on, only the blocked tunnels are closed" {
  expect drawn(0, :between(4, 5), :on) == "====x==== ====== =="
  expect drawn(0, :between(1, 4), :on) == "=xxx===== ====== =="
}

test "a blocked station closes the tunnels on both sides" {
  expect drawn(0, :at(4), :on) == "===xx==== ====== =="
  expect drawn(0, :at(0), :on) == "x======== ====== =="
  expect drawn(0, :at(9), :on) == "========x ====== =="
}

test "with the power off, whole sections are closed, on every line that they feed" {
  expect drawn(0, :between(0, 1), :off) == "xx======= ====== =="
  expect drawn(0, :between(4, 5), :off) == "====xx=== ==xx== =="
  expect drawn(1, :at(2), :off) == "====xx=== xxxx== =="
  expect Blockage { line: 1, place: :at(2), power: :off }.dead_sections(riverton())
    == ["B1", "Downtown"]
}
