// These tests run the real main, and look at what it leaves in the folder.
import sim
import server/scenarios {
  CommandResult, check_all_or_nothing, check_concurrent, read_file, run_command, write_file,
}
import ./controller { page_for_row }
import ./main { refusal, with_tool }
import ./samples { file_text, random_network, three_lines, tiny, uneven_line }

test "a new playbook leaves no page of the old one" with scenarios {
  with_tool(() => {
    expect run_command("riverton out").exit_code == 0
    expect run_command("tiny out").stdout.starts_with("Wrote 1 plan for 6 blockages")
    expect read_file("out/plan-1.html") is not none and read_file("out/plan-2.html") is none
  })
}

test "a playbook of fewer lines leaves no page of the others" with scenarios {
  with_tool(() => {
    write_file("net.txt", three_lines())
    write_file("other.txt", uneven_line)
    expect run_command("net.txt out")
      == CommandResult { stdout: "Wrote 4 plans for 36 blockages to out (edition 245e214f).\n" }
    expect run_command("other.txt out")
      == CommandResult { stdout: "Wrote 9 plans for 40 blockages to out (edition 8df3158c).\n" }
    expect read_file("out/line-2.html") is none

    page = page_for_row("out", "between A and B", "Only the track to A")
    expect page[1..3] == ["Plan 4", "Red line: one track between A and C, using the track to D."]
    expect page[6].starts_with("between A and D | 12:00 | 3 ")
  })
}

test "nothing is added to a folder that only has somebody's notes" with scenarios {
  with_tool(() => {
    write_file("out/notes.txt", "mine")
    expect run_command("tiny out")
      == refusal(3, "out wasn't replaced, as notes.txt in it isn't part of a playbook")
    expect read_file("out/notes.txt") == "mine"
    expect scenarios.count_files_containing("Edition") == 0
  })
}

test "a folder with anybody else's file in it is left alone" with scenarios {
  with_tool(() => {
    write_file("site/index.html", "mine")
    expect run_command("tiny site")
      == refusal(3, "site wasn't replaced, as index.html in it isn't part of a playbook")
    expect read_file("site/index.html") == "mine"

    expect run_command("tiny out").exit_code == 0
    write_file("out/network.txt", tiny)
    expect run_command("out/network.txt out")
      == refusal(3, "out wasn't replaced, as network.txt in it isn't part of a playbook")
    expect read_file("out/network.txt") == tiny
  })
}

test "a page that somebody added is left alone, even with a name like a plan's" with scenarios {
  with_tool(() => {
    name = each("plan-2.html", "messages-2.csv", "line-2.html")
    expect run_command("tiny out").exit_code == 0
    write_file("out/{name}", "mine")
    expect run_command("other out")
      == refusal(3, "out wasn't replaced, as {name} in it isn't part of a playbook")
    expect read_file("out/{name}") == "mine"
  })
}

test "a folder in a playbook is left alone, even with a page's name" with scenarios {
  with_tool(() => {
    expect run_command("tiny out").exit_code == 0
    scenarios.remove_file("out/plan-1.html")
    write_file("out/plan-1.html/notes.txt", "mine")
    expect run_command("other out")
      == refusal(3, "out wasn't replaced, as plan-1.html in it isn't part of a playbook")
    expect read_file("out/plan-1.html/notes.txt") == "mine"
  })
}

// Leaves the marker as earlier versions wrote it.
fn drop_list_of_files() {
  marker = read_file("out/.subway-playbook") else panic("a playbook has a marker")
  write_file("out/.subway-playbook", "{marker.lines()[0]}\n")
}

test "a playbook whose marker has no list of files is still replaced" with scenarios {
  with_tool(() => {
    expect run_command("riverton out").exit_code == 0
    drop_list_of_files()
    expect run_command("tiny out").exit_code == 0 and read_file("out/plan-2.html") is none
  })
}

test "a hand-written plan is left alone, even if the marker has no list of files" with scenarios {
  with_tool(() => {
    expect run_command("riverton out").exit_code == 0
    drop_list_of_files()
    write_file("out/plan-37.html", "mine")
    expect run_command("tiny out")
      == refusal(3, "out wasn't replaced, as plan-37.html in it isn't part of a playbook")
    expect read_file("out/plan-37.html") == "mine"
  })
}

test "a folder is replaced just if the last run wrote every file in it" (
  seed: u32,
  has_list: Bool,
  kind: u8,
  number: u8,
) with scenarios {
  set_time_limit(120s)
  (start, end) = [("line", "html"), ("plan", "html"), ("messages", "csv")][Int(kind) % 3]
  name = "out/{start}-{1 + number % 8}.{end}"
  with_tool(() => {
    write_file("made-up", file_text(random_network(seed)))
    expect run_command("made-up out").exit_code == 0
    if not has_list { drop_list_of_files() }
    if read_file(name) is none {
      write_file(name, "mine")
      expect run_command("tiny out").exit_code == 3 and read_file(name) == "mine"
      scenarios.remove_file(name)
    }

    expect run_command("tiny out").exit_code == 0
  })
}

test "a file that's added while the pages are being written is left alone" with scenarios {
  with_tool(() => {
    if each(false, true) { expect run_command("tiny out").exit_code == 0 }
    markers = scenarios.count_files_containing("This folder is replaced")
    operation = each(1..=45)
    (run, was_writing) = sim.pause_at_file_operation(
      operation,
      1m,
      () => run_command("other out"),
      _ => {
        write_file("out/notes.txt", "mine")

        // It's written last.
        scenarios.count_files_containing("This folder is replaced") == markers
      },
    )

    if operation == 1 { expect was_writing == true }
    if operation == 45 { expect was_writing != true }  // So no operation was left out.
    if was_writing == true {
      expect run == refusal(3, "out wasn't replaced, as notes.txt in it isn't part of a playbook")
      expect read_file("out/notes.txt") == "mine"
    }
  })
}

test "whatever fails, the folder holds the old playbook or the new one" with scenarios {
  with_tool(() => {
    expect run_command("other out").exit_code == 0
    check_all_or_nothing("tiny out")
  })
}

test "two runs at once leave one whole playbook" with scenarios {
  with_tool(() => check_concurrent("tiny out", "other out", busy: ["it's busy"]))
}
