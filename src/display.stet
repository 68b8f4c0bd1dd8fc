// Cuts a station's message to fit its displays.
import csv
import ./network { DisplaySize }
import ./notices { Notice }

pub fn text_for(notice: Notice, size: DisplaySize) -> Text {
  for kept in reverse 0..advice_that_fits(notice, size) + 1 {
    text = notice.cut_after(kept)
    if text.char_count() + added_apostrophes(text) <= size { return text }
  }

  panic("the smallest display holds any status")
}

// A file of messages puts one in a name such as "Pier 1,+2", so that a spreadsheet won't run it.
// They reach the display with the rest of the cell.
fn added_apostrophes(text: Text) -> Size {
  var writer = csv.Writer.for_people(',')
  writer.write_cell(text)
  writer.take_text().count("'") - text.count("'")
}

// How many sentences of advice there's room for, before any apostrophes are added.
fn advice_that_fits(notice: Notice, size: DisplaySize) -> Int {
  var used = notice.cut_after(0).char_count()
  for kept, sentence in notice.advice {
    used += sentence.char_count()
    if used > size { return kept }
  }

  notice.advice.size
}
