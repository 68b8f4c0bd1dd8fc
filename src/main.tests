// These tests run the real main on a simulated machine. Other test files do that too, by the `pub`
// helpers here.
import server/scenarios { CommandResult, read_file, run_command, write_file }
import ./controller { look_up_every_blockage }
import ./samples { file_text, random_network, riverton, riverton_text, tiny }

// The scene begins with three networks on the disk: "riverton", "tiny" and "other".
pub fn with_tool(scene: fn()) {
  scenarios.run(main, autostart: false, () => {
    write_file("riverton", riverton_text())
    write_file("tiny", tiny)
    write_file("other", tiny.replace("station Y", "station Z"))
    scene()
  })
}

pub fn refusal(exit_code: u8, message: Str) -> CommandResult {
  CommandResult { exit_code, stderr: "subway-playbook: {message}\n" }
}

// Expects this mistake, given as its row and message, and that no page is written.
pub fn expect_mistake(text: Str, mistake: Str) {
  write_file("net.txt", text)
  expect run_command("net.txt out") == refusal(1, "net.txt:{mistake}")
  expect scenarios.count_files_containing("Edition") == 0
}

// Writes a network's playbook, checks all of it against the model, and returns the summary.
pub fn written(text: Str) -> Text {
  write_file("net.txt", text)
  run = run_command("net.txt out")
  expect run.exit_code == 0
  look_up_every_blockage(network_file.read(text).subway, "out")
  run.stdout.cut_text(" to out").0
}

test "it writes an index, and a page and messages for each plan" with scenarios {
  with_tool(() => {
    expect run_command("riverton out")
      == CommandResult { stdout: "Wrote 36 plans for 178 blockages to out (edition 48a92ddd).\n" }
    for name in ["index.html", "line-3.html", "plan-36.html"] {
      expect read_file("out/{name}") is some(page) and page.contains("Edition 48a92ddd")
    }

    expect read_file("out/messages-1.csv") is some(rows) and rows.lines().size == 19
  })
}

test "the example's index leads from every blockage to its answer" with scenarios {
  with_tool(() => {
    expect run_command("riverton out").exit_code == 0
    look_up_every_blockage(riverton(), "out")
  })
}

test "a made-up network's index leads from every blockage to its answer" (seed: u32)
    with scenarios {
  set_time_limit(120s)
  subway = random_network(seed)
  with_tool(() => {
    write_file("made-up", file_text(subway))
    expect run_command("made-up out").exit_code == 0
    look_up_every_blockage(subway, "out")
  })
}

test "a network file that's missing is reported, and nothing is written" with scenarios {
  with_tool(() => {
    expect run_command("missing.txt out") == refusal(2, "missing.txt: no such file or folder")
    expect scenarios.count_files_containing("Edition") == 0
  })
}

test "a bad network is reported by its row, and leaves the old playbook" with scenarios {
  with_tool(() => {
    expect run_command("tiny out").exit_code == 0
    before = read_file("out/index.html")
    write_file("bad", tiny.replace("bus 5", ""))
    expect run_command("bad out") == refusal(1, "bad:6: tunnel needs the option bus")
    expect run_command("missing out") == refusal(2, "missing: no such file or folder")
    expect run_command("tiny").exit_code == 2
    expect read_file("out/index.html") == before
  })
}
