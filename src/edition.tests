import ./network_file
import ./samples { random_network, riverton, riverton_text, three_lines, uneven_line }

test "the edition changes with the network's file, and with the plans that are made from it" {
  (book, other_book) = (Playbook(riverton()), Playbook(random_network(1)))
  expect of("a", book) != of("b", book)
  expect of("a", book) != of("a", other_book)
}

fn edition_for(text: Str) -> Text { of(text, Playbook(network_file.read(text).subway)) }

// Between them, these have every part of a plan. If one fails and no plan was meant to change, mend
// the code and not the edition.
test "a network keeps the edition that's on its printed pages" {
  expect edition_for(riverton_text()) == "48a92ddd"
  expect edition_for(three_lines()) == "245e214f"
  expect edition_for(uneven_line) == "8df3158c"
  expect edition_for(riverton_text().replace("trains 17", "trains 17 single-track 30 margin 1"))
    == "0d95d23b"
}
