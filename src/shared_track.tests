import random
import server/scenarios
import ./main { expect_mistake, with_tool, written }
import ./network_file { complaint }

const express: Str = """
  line Express every 5 trains 4
  station A
  crossover turn 3
  tunnel run 3 bus 6 power P1
  station C
  crossover turn 3

  """

const local: Str = """
  line Local every 5 trains 6
  station A
  crossover turn 3
  tunnel run 2 bus 6 power P1
  station B
  tunnel run 2 bus 6 power P1
  station C
  crossover turn 3

  """

fn shuttle(name: Str, trains: Int, from: Str, to: Str, section: Str) -> Text {
  """
    line {name} every 5 trains {trains}
    station {from}
    crossover turn 3
    tunnel run 3 bus 6 power {section}
    station {to}
    crossover turn 3

    """
}

test "a second tunnel between two stations has to be called separate" {
  expect complaint(`"Botanic Garden"`, "Riverside").starts_with("55: the Red line also joins")
  expect complaint("G1\n  station \"Botanic Garden\"", "G1 separate yes\nstation Riverside")
    == "accepted"
  expect complaint("G1\n  station \"Botanic Garden\"", "G1 separate no\nstation Riverside")
    .starts_with("55: the Red line also joins")
}

test "an express on a local line's track is a mistake, whichever is listed first" with scenarios {
  with_tool(() => {
    (first, second, row) = each((express, local, 6), (local, express, 14))
    expect_mistake(
      "network N\nbuses every 5 turn 3\n{first}{second}",
      "{row}: the Local line also joins A and C, by way of other stations and with power "
        + "P1, and the Express line can't share its track. "
        + "If this is another tunnel, add: separate yes",
    )
  })
}

test "an express in a separate tunnel is accepted" with scenarios {
  with_tool(() => {
    slow = local.replace("P1\nstation B", "1.11\nstation B").replace("P1", "11.1")
    fast = express.replace("P1", "1.11 separate yes")
    expect written("network N\nbuses every 5 turn 3\n{slow}{fast}").ends_with("for 18 blockages")
  })
}

test "a shared tunnel is reported before a later line's mistake" with scenarios {
  with_tool(() => {
    lines = shuttle("Red", 4, "A", "B", "P") + shuttle("Blue", 4, "B", "A", "Q")
    expect_mistake(
      "network N\nbuses every 5 turn 3\n{lines}{shuttle("Green", 2, "X", "Y", "G")}",
      "12: the Red line also joins B and A, and lines can't share track. "
        + "If this is another tunnel, add: separate yes",
    )
  })
}

test "a later line's mistake is reported before an express" with scenarios {
  with_tool(() => {
    expect_mistake(
      "network N\nbuses every 5 turn 3\n{express}{local}{shuttle("Green", 2, "X", "Y", "G")}",
      "17: too few trains: normal service takes 3, and the stations' spares add 0",
    )
  })
}

// One tunnel of a made-up line.
data Hop { line: Int, from: Text, to: Text, section: Int, is_separate: Bool }

// Makes up lines that all call at some of the same five stations, in any order.
fn tangled_lines(seed: u32) -> List<List<Hop>> {
  var rng = random.new(seed), stations: List<Text> = ["A", "B", "C", "D", "E"]
  List.filled_by(2 + rng.below(2), line => {
    rng.shuffle(edit stations)
    List.filled_by(1 + rng.below(4), at => {
      (from, to) = (stations[at], stations[at + 1])
      Hop { line, from, to, section: rng.below(3), is_separate: rng.below(2) == 0 }
    })
  })
}

fn tangled_text(lines: [List<Hop>]) -> Text {
  var text = "network N\nbuses every 5 turn 3\n"
  for number, hops in lines {
    text.add("line L{number} every 5 trains 9\nstation {hops[0].from}\ncrossover turn 3\n")
    for hop in hops {
      separate: Str = if hop.is_separate { " separate yes" } else { "" }
      text.add("tunnel run 2 bus 5 power P{hop.section}{separate}\n")
      text.add("station {hop.to}\ncrossover turn 3\n")
    }
  }

  text
}

// Whether this tunnel might be some run of another line's tunnels, by README.md's two rules.
fn might_share(hop: Hop, other: [Hop]) -> Bool {
  for first in 0..other.size {
    for last in first..other.size {
      ends = (other[first].from, other[last].to)
      if ends != (hop.from, hop.to) and ends != (hop.to, hop.from) { continue }
      if first == last { return other[first].line < hop.line }
      return other[first..=last].any(step => step.section == hop.section)
    }
  }

  false
}

test "a network is refused just if a tunnel that might be shared isn't called separate" (
  seed: u32,
) {
  lines = tangled_lines(seed)
  is_in_doubt = lines.any(hops => {
    hops.any(hop => not hop.is_separate and lines.any(other => might_share(hop, other)))
  })

  _ = network_file.read(tangled_text(lines)) catch mistake {
    expect is_in_doubt and mistake.message.ends_with("add: separate yes")
    return
  }

  expect not is_in_doubt
}
