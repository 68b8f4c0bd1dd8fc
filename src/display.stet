// Cuts a station's message to fit its displays.
import ./network { DisplaySize }
import ./notices { Notice }

pub fn text_for(notice: Notice, size: DisplaySize) -> Text {
  notice.cut_after(advice_that_fits(notice, size))
}

// How many sentences of advice there's room for. The smallest display holds any status.
fn advice_that_fits(notice: Notice, size: DisplaySize) -> Int {
  var used = notice.cut_after(0).char_count()
  for kept, sentence in notice.advice {
    used += sentence.char_count()
    if used > size { return kept }
  }

  notice.advice.size
}
