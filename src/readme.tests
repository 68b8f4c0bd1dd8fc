// Checks that README.md's example runs as it's shown, and leads to the plans that it describes.
import server/scenarios { read_file, run_command, write_file }
import ./controller { cell_for_row, page_for_row }
import ./main { with_tool }
import ./model_pages { as_read }

const readme_file: [u8] = embed "../README.md"
const tiny_metro: [u8] = embed "../examples/tiny-metro.txt"

// Whether README.md has this text, however it's wrapped or indented.
fn is_shown(text: Str) -> Bool {
  readme_file.utf8_lossy().words().list().join(" ").contains(text.words().list().join(" "))
}

test "Tiny Metro runs as README.md shows" with scenarios {
  with_tool(() => {
    expect is_shown(tiny_metro.utf8_lossy())
    write_file("net.txt", tiny_metro)
    run = run_command("net.txt out")
    expect run.exit_code == 0 and is_shown(run.stdout.replace(" out ", " tmp/playbook "))

    one = page_for_row("out", "between St Anne's and Old Town", "Only the track to Airport")
    expect one[1] == "Plan 5" and is_shown("Plan 5 says \"{one[2]}\"")
    expect one[6].starts_with("between Airport and Hilltop | 12:00 | 3 ")
    messages = read_file("out/messages-5.csv") else panic("a plan has messages")
    expect is_shown("Old Town's display says \"{messages.lines()[3].cut_last(',').1 else ""}\"")

    both = page_for_row("out", "between St Anne's and Old Town", "Power stays on")
    expect both[1] == "Plan 3" and both[6].starts_with("between Airport and St Anne's | 4:30 | 4 ")
    expect both[9].ends_with("| 6 | St Anne's, Hilltop")
    expect both.any(row => row.starts_with("Old Town | closed"))

    cell = cell_for_row("out", "between Airport and St Anne's", "Only the track to Airport")
    expect is_shown("\"{as_read(cell)}\"")
  })
}
