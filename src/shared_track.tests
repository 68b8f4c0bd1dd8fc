import random
import ./network_file { complaint }

test "a second tunnel between two stations has to be called separate" {
  expect complaint(`"Botanic Garden"`, "Riverside").starts_with("55: the Red line also joins")
  expect complaint("G1\n  station \"Botanic Garden\"", "G1 separate yes\nstation Riverside")
    == "accepted"
  expect complaint("G1\n  station \"Botanic Garden\"", "G1 separate no\nstation Riverside")
    .starts_with("55: the Red line also joins")
}

// One tunnel of a made-up line.
data Hop { line: Int, from: Text, to: Text, section: Int, is_separate: Bool }

// Makes up lines that all call at some of the same five stations, in any order.
fn tangled_lines(seed: u32) -> List<List<Hop>> {
  var rng = random.new(seed), stations: List<Text> = ["A", "B", "C", "D", "E"]
  List.filled_by(2 + rng.below(2), line => {
    rng.shuffle(edit stations)
    List.filled_by(1 + rng.below(4), at => {
      (from, to) = (stations[at], stations[at + 1])
      Hop { line, from, to, section: rng.below(3), is_separate: rng.below(2) == 0 }
    })
  })
}

fn tangled_text(lines: [List<Hop>]) -> Text {
  var text = "network N\nbuses every 5 turn 3\n"
  for number, hops in lines {
    text.add("line L{number} every 5 trains 9\nstation {hops[0].from}\ncrossover turn 3\n")
    for hop in hops {
      separate: Str = if hop.is_separate { " separate yes" } else { "" }
      text.add("tunnel run 2 bus 5 power P{hop.section}{separate}\n")
      text.add("station {hop.to}\ncrossover turn 3\n")
    }
  }

  text
}

// Whether this tunnel might be some run of another line's tunnels, by README.md's two rules.
fn might_share(hop: Hop, other: [Hop]) -> Bool {
  for first in 0..other.size {
    for last in first..other.size {
      ends = (other[first].from, other[last].to)
      if ends != (hop.from, hop.to) and ends != (hop.to, hop.from) { continue }
      if first == last { return other[first].line < hop.line }
      return other[first..=last].any(step => step.section == hop.section)
    }
  }

  false
}

test "a network is refused just if a tunnel that might be shared isn't called separate" (
  seed: u32,
) {
  lines = tangled_lines(seed)
  is_in_doubt = lines.any(hops => {
    hops.any(hop => not hop.is_separate and lines.any(other => might_share(hop, other)))
  })

  _ = network_file.read(tangled_text(lines)) catch mistake {
    expect is_in_doubt and mistake.message.ends_with("add: separate yes")
    return
  }

  expect not is_in_doubt
}
