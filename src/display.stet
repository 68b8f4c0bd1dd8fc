// Cuts a station's message to fit its displays.
import csv
import ./network { DisplaySize }
import ./notices { Notice }
import ./rules

pub fn text_for(notice: Notice, size: DisplaySize) -> Text {
  claim result.char_count() + added_apostrophes(result) <= size
  claim any kept in 0..=notice.advice.size { result == notice.whole_sentences(kept) }

  // No sentence is dropped needlessly.
  claim every kept in 0..=notice.advice.size {
    text = notice.cut_after(kept)
    if text.char_count() + added_apostrophes(text) <= size { result.starts_with(text) }
  }

  claim if notice.message().char_count() + added_apostrophes(notice.message()) <= size {
    result == notice.message()
  }

  // A display never overflows, never says what the message doesn't, and always gives the status.
  claim result.char_count() <= size
  claim notice.message().starts_with(result) and result.starts_with(rules.words_for(notice.status))

  for kept in reverse 0..advice_that_fits(notice, size) + 1 {
    text = notice.cut_after(kept)
    if text.char_count() + added_apostrophes(text) <= size {
      prove every fewer in 0..=kept { text.starts_with(notice.whole_sentences(fewer)) } by {
        joins_grow(notice.advice, fewer, kept)
      }

      proof joins_grow(notice.advice, kept, notice.advice.size)
      return text
    }
  }

  panic("the smallest display holds any status")
}

// A file of messages puts one in a name such as "Pier 1,+2", so that a spreadsheet won't run it.
// They reach the display with the rest of the cell.
fn added_apostrophes(text: Text) -> Size {
  var writer = csv.Writer.for_people(',')
  writer.write_cell(text)
  writer.take_text().count("'") - text.count("'")
}

// How many sentences of advice there's room for, before any apostrophes are added.
fn advice_that_fits(notice: Notice, size: DisplaySize) -> Int {
  claim 0 <= result <= notice.advice.size
  claim every more in result + 1..=notice.advice.size {
    notice.whole_sentences(more).char_count() > size
  }

  var used = notice.cut_after(0).char_count()
  for kept, sentence in notice.advice {
    invariant used
      == notice.whole_sentences(0).char_count() + notice.advice[..kept].join("").char_count()

    proof counts_add(notice.advice[..kept].join(""), sentence)
    used += sentence.char_count()
    if used > size {
      prove every more in kept + 1..=notice.advice.size {
        notice.whole_sentences(more).char_count() > size
      } by {
        joins_grow(notice.advice, kept + 1, more)
      }

      return kept
    }
  }

  notice.advice.size
}

proof fn counts_add(a: [u8], b: [u8]) {
  claim (a + b).char_count() == a.char_count() + b.char_count()

  if b.size > 0 { counts_add(a, b[..b.size - 1]) }
}

// More sentences begin with the fewer, and are no shorter.
proof fn joins_grow(sentences: [Text], fewer: Int, more: Int) {
  require 0 <= fewer <= more <= sentences.size
  claim sentences[..more].join("").starts_with(sentences[..fewer].join(""))
  claim sentences[..more].join("").char_count() >= sentences[..fewer].join("").char_count()

  if fewer < more { joins_grow(sentences, fewer, more - 1) }
}
