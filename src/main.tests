// These tests run the real main on a simulated machine.
import sim
import server/scenarios {
  CommandResult, check_all_or_nothing, check_concurrent, read_file, run_command, write_file,
}
import ./controller { look_up_every_blockage }
import ./samples { file_text, random_network, riverton, riverton_text }

const tiny: Str = """
  network Tiny
  buses every 5 turn 1
  line A every 5 trains 2
  station X
  crossover turn 2
  tunnel run 2 bus 5 power P
  station Y
  crossover turn 2
  """

fn with_tool(scene: fn()) {
  scenarios.run(main, autostart: false, () => {
    write_file("riverton", riverton_text())
    write_file("tiny", tiny)
    write_file("other", tiny.replace("station Y", "station Z"))
    scene()
  })
}

fn refusal(exit_code: u8, message: Str) -> CommandResult {
  CommandResult { exit_code, stderr: "subway-playbook: {message}\n" }
}

test "it writes an index, and a page and messages for each plan" with scenarios {
  with_tool(() => {
    expect run_command("riverton out")
      == CommandResult { stdout: "Wrote 36 plans for 178 blockages to out (edition 48a92ddd).\n" }
    for name in ["index.html", "line-3.html", "plan-36.html"] {
      expect read_file("out/{name}") is some(page) and page.contains("Edition 48a92ddd")
    }

    expect read_file("out/messages-1.csv") is some(rows) and rows.lines().size == 19
  })
}

test "the edition changes with the network's file, and with the plans that are made from it" {
  (book, other_book) = (Playbook(riverton()), Playbook(random_network(1)))
  expect edition_of("a", book) != edition_of("b", book)
  expect edition_of("a", book) != edition_of("a", other_book)
}

test "the example's index leads from every blockage to its answer" with scenarios {
  with_tool(() => {
    expect run_command("riverton out").exit_code == 0
    look_up_every_blockage(riverton(), "out")
  })
}

test "a made-up network's index leads from every blockage to its answer" (seed: u32)
    with scenarios {
  set_time_limit(120s)
  subway = random_network(seed)
  with_tool(() => {
    write_file("made-up", file_text(subway))
    expect run_command("made-up out").exit_code == 0
    look_up_every_blockage(subway, "out")
  })
}

test "a new playbook leaves no page of the old one" with scenarios {
  with_tool(() => {
    expect run_command("riverton out").exit_code == 0
    expect run_command("tiny out").stdout.starts_with("Wrote 1 plan for 6 blockages")
    expect read_file("out/plan-1.html") is not none and read_file("out/plan-2.html") is none
  })
}

test "a folder with anybody else's file in it is left alone" with scenarios {
  with_tool(() => {
    write_file("site/index.html", "mine")
    expect run_command("tiny site")
      == refusal(3, "site wasn't replaced, as index.html in it isn't part of a playbook")
    expect read_file("site/index.html") == "mine"

    expect run_command("tiny out").exit_code == 0
    write_file("out/network.txt", tiny)
    expect run_command("out/network.txt out")
      == refusal(3, "out wasn't replaced, as network.txt in it isn't part of a playbook")
    expect read_file("out/network.txt") == tiny
  })
}

test "a page that somebody added is left alone, even with a name like a plan's" with scenarios {
  with_tool(() => {
    name = each("plan-2.html", "messages-2.csv", "line-2.html")
    expect run_command("tiny out").exit_code == 0
    write_file("out/{name}", "mine")
    expect run_command("other out")
      == refusal(3, "out wasn't replaced, as {name} in it isn't part of a playbook")
    expect read_file("out/{name}") == "mine"
  })
}

test "a folder in a playbook is left alone, even with a page's name" with scenarios {
  with_tool(() => {
    expect run_command("tiny out").exit_code == 0
    scenarios.remove_file("out/plan-1.html")
    write_file("out/plan-1.html/notes.txt", "mine")
    expect run_command("other out")
      == refusal(3, "out wasn't replaced, as plan-1.html in it isn't part of a playbook")
    expect read_file("out/plan-1.html/notes.txt") == "mine"
  })
}

// Leaves the marker as earlier versions wrote it.
fn drop_list_of_files() {
  marker = read_file("out/.subway-playbook") else panic("a playbook has a marker")
  write_file("out/.subway-playbook", "{marker.lines()[0]}\n")
}

test "a playbook whose marker has no list of files is still replaced" with scenarios {
  with_tool(() => {
    expect run_command("riverton out").exit_code == 0
    drop_list_of_files()
    expect run_command("tiny out").exit_code == 0 and read_file("out/plan-2.html") is none
  })
}

test "a hand-written plan is left alone, even if the marker has no list of files" with scenarios {
  with_tool(() => {
    expect run_command("riverton out").exit_code == 0
    drop_list_of_files()
    write_file("out/plan-37.html", "mine")
    expect run_command("tiny out")
      == refusal(3, "out wasn't replaced, as plan-37.html in it isn't part of a playbook")
    expect read_file("out/plan-37.html") == "mine"
  })
}

test "a folder is replaced just if the last run wrote every file in it" (
  seed: u32,
  has_list: Bool,
  kind: u8,
  number: u8,
) with scenarios {
  set_time_limit(120s)
  (start, end) = [("line", "html"), ("plan", "html"), ("messages", "csv")][Int(kind) % 3]
  name = "out/{start}-{1 + number % 8}.{end}"
  with_tool(() => {
    write_file("made-up", file_text(random_network(seed)))
    expect run_command("made-up out").exit_code == 0
    if not has_list { drop_list_of_files() }
    if read_file(name) is none {
      write_file(name, "mine")
      expect run_command("tiny out").exit_code == 3 and read_file(name) == "mine"
      scenarios.remove_file(name)
    }

    expect run_command("tiny out").exit_code == 0
  })
}

test "a file that's added while the pages are being written is left alone" with scenarios {
  with_tool(() => {
    if each(false, true) { expect run_command("tiny out").exit_code == 0 }
    markers = scenarios.count_files_containing("This folder is replaced")
    operation = each(1..=45)
    (run, was_writing) = sim.pause_at_file_operation(
      operation,
      1m,
      () => run_command("other out"),
      _ => {
        write_file("out/notes.txt", "mine")

        // It's written last.
        scenarios.count_files_containing("This folder is replaced") == markers
      },
    )

    if operation == 1 { expect was_writing == true }
    if operation == 45 { expect was_writing != true }  // So no operation was left out.
    if was_writing == true {
      expect run == refusal(3, "out wasn't replaced, as notes.txt in it isn't part of a playbook")
      expect read_file("out/notes.txt") == "mine"
    }
  })
}

test "a bad network is reported by its row, and leaves the old playbook" with scenarios {
  with_tool(() => {
    expect run_command("tiny out").exit_code == 0
    before = read_file("out/index.html")
    write_file("bad", tiny.replace("bus 5", ""))
    expect run_command("bad out") == refusal(1, "bad:6: tunnel needs the option bus")
    expect run_command("missing out") == refusal(2, "missing: no such file or folder")
    expect run_command("tiny").exit_code == 2
    expect read_file("out/index.html") == before
  })
}

test "whatever fails, the folder holds the old playbook or the new one" with scenarios {
  with_tool(() => {
    expect run_command("other out").exit_code == 0
    check_all_or_nothing("tiny out")
  })
}

test "two runs at once leave one whole playbook" with scenarios {
  with_tool(() => check_concurrent("tiny out", "other out", busy: ["it's busy"]))
}
