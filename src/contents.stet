// Decides which files a playbook has, and what's in each.
import ./index_pages
import ./layout { Frame }
import ./notices
import ./plan_page
import ./playbook { Playbook }

// Calls `add` with each file's name and text, one at a time, since a playbook can be gigabytes.
pub fn each_file<E>(book: Playbook, edition: Str, add: fn(Str, Str) fails E) {
  claim before plan_page.page(_, _, number, plan, _, _) { book.plans.get(number) == plan }

  frame = Frame { network_name: book.subway.name, edition }
  add(layout.index_file, index_pages.front_page(frame, book))
  for line in 0..book.subway.lines.size {
    add(layout.line_file(line), index_pages.line_page(frame, book, line))
  }

  for number, answers in book.blockages_by_plan() {
    plan = book.plans[number]
    stations = notices.for_plan(book.subway, plan)
    add(
      layout.plan_file(number),
      plan_page.page(frame, book.subway, number, plan, answers, stations),
    )
    add(layout.messages_file(number), plan_page.messages(stations, book.subway.display))
  }
}
