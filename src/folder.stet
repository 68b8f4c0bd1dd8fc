// Saves a playbook as a folder of pages.
import file_trees
import io
import system
import ./contents
import ./layout
import ./playbook { Playbook }

// Marks a folder as this program's, since another site might have an index.html too. After its
// first line, it lists the files that were written with it.
const marker_file: Str = ".subway-playbook"

// The folder holds this, which saving would remove.
pub data ForeignFile { name: Text }

// Replaces the whole folder at once, so that an index never leads to another edition's pages.
pub fn save(out: Path, book: Playbook, edition: Str) {
  claim before file_trees.save_tree_with(target, _, _) {
    check_names_and_kinds_only(target) returned _
  }

  claim if succeeds { check_list_if_marked(out) returned _ }

  // This refuses most wrong folders before any time is spent. The list has to wait, since another
  // run could still replace the folder between our reading its marker and listing its files.
  check_names_and_kinds_only(out)
  options = system.TreeOptions {
    max_total_bytes: Size.largest(),
    max_entries: Size.largest(),
    mode: 0o666,
    replace_target: true,
  }

  file_trees.save_tree_with(out, options, tree => {
    var marker = "Edition {edition}. This folder is replaced each time the playbook is written.\n"
    contents.each_file(book, edition, (name, text) => {
      tree.add_file(name, fill: add => add(text))
      marker.add("{name}\n")
    })

    tree.add_file(marker_file, fill: add => add(marker))

    // Writing can take seconds, so look again. No other run can replace the folder while we do, so
    // now both checks can run, and each finds what the other misses.
    check_names_and_kinds_only(out)
    check_list_if_marked(out)
  })
}

// Refuses a folder that has files but no marker, or has anything but plain files with pages' names.
// It misses a page that somebody wrote by hand and named like ours.
fn check_names_and_kinds_only(out: Path) {
  entries = io.list(out) catch io.Error { reason: :missing, .. } { return }
  is_marked = entries.any(entry => entry.name == marker_file)
  for entry in entries {
    is_ours = entry.name == marker_file or layout.is_page_name(entry.name)
    if not (is_marked and is_ours and entry.stat.kind == :file) {
      fail ForeignFile { name: entry.name }
    }
  }
}

// Refuses a name that the marker doesn't list. It misses everything in a folder that has no marker,
// and a folder or a link that has taken a listed name.
fn check_list_if_marked(out: Path) {
  marker = io.read_text("{out}/{marker_file}") catch io.Error { reason: :missing, .. } { return }
  rows = marker.lines()
  listed = if rows.size > 1 { Set.of(rows[1..].map(row => Text(row))) } else { indexed_files(out) }
  for name in io.list_names(out) {
    if name != marker_file and not listed.has(name) { fail ForeignFile { name } }
  }
}

// Earlier versions wrote no list, but their index has one link to each line and each plan.
fn indexed_files(out: Path) -> Set<Text> {
  index = io.read_text("{out}/{layout.index_file}") catch io.Error { reason: :missing, .. } {
    Text("")
  }

  var files = Set.of([Text(layout.index_file)])
  for line in 0..index.count("<a href='./line-") { files.add(layout.line_file(line)) }
  for plan in 0..index.count("<a href='./plan-") {
    files.extend([layout.plan_file(plan), layout.messages_file(plan)])
  }

  files
}
