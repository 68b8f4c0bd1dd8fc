// Cuts a station's message to fit its displays.
import csv
import ./network { DisplaySize }
import ./notices { Notice, Priority, Sentence }
import ./playbook { Playbook }
import ./rules

// The smallest display that holds each station's status and platform, under every plan. Only the
// blocked line ever works on one track, and it calls at a station once, so no message has two
// sentences about platforms. That line calls at all its stops, so their status is always `train`.
// Any status alone fits the smallest display that's allowed.
pub fn least_size(book: Playbook) -> Int {
  var least = network.min_display
  for plan in book.plans {
    for number, line in book.subway.lines {
      :one_track(single) = plan.lines[number] else continue
      for stop in 0..line.stops.size {
        for sentence in notices.platform_to_use(line, single, stop) {
          least = max(least, width(notices.opening(:train) + sentence.text))
        }
      }
    }
  }

  least
}

// How far a message has been shortened. Its advice of a lower priority is gone, and so is that of
// this priority from the position `from` onward.
data Cut { priority: Priority, from: Int }

// Drops sentences until the rest fits: the lowest priority first, and last first within each.
pub fn text_for(notice: Notice, size: DisplaySize) -> Text {
  claim width(result) <= size

  // It's the first text in that order that fits.
  claim any cut: Cut {
    0 <= cut.from <= notice.advice.size
      and result == whole_sentences(notice, cut)
      and none_fits_before(notice, size, cut)
  }

  claim if notice.message().char_count() + added_apostrophes(notice.message()) <= size {
    result == notice.message()
  }

  // A display never overflows, and always gives the status and which platform to use.
  claim result.char_count() <= size
  claim result.starts_with(rules.words_for(notice.status))
  claim every sentence in notice.advice {
    if sentence.priority == :platform { result.contains(sentence.text) }
  }

  spec all = notice.advice.size
  spec uncut = Cut { priority: :background, from: all }
  proof drops_nothing(notice.advice, uncut)
  proof keeps_the_platform(notice, uncut)

  // Counting apostrophes is slow, so it's only done for a text that's short enough without them.
  message = notice.message()
  var length = message.char_count()
  if length <= size and width(message) <= size { return message }

  for rank in 0..Int(Priority.platform) {
    priority = Priority.all[rank]
    for at, sentence in reverse notice.advice {
      invariant has_reached(notice, size, Cut { priority, from: at }, length)

      proof drops_one(notice.advice, Cut { priority, from: at })
      if sentence.priority != priority { continue }

      // This sentence is the next to go, unless what's left already fits.
      so_far = Cut { priority, from: at + 1 }
      proof keeps_the_platform(notice, so_far)
      if length <= size and text_if_it_fits(notice, so_far, size) is some(text) { return text }
      length -= sentence.text.char_count()
    }

    spec next = Cut { priority: Priority.all[rank + 1], from: all }
    proof drops_them_all(notice.advice, priority, next)
  }

  only_platform = Cut { priority: :platform, from: notice.advice.size }
  proof keeps_the_platform(notice, only_platform)
  text_if_it_fits(notice, only_platform, size)
    else panic("a display below the least size is refused")
}

fn text_if_it_fits(notice: Notice, cut: Cut, size: Int) -> Text? {
  claim (result is not none) == (width(shortened(notice, cut)) <= size)

  text = shortened(notice, cut)
  if width(text) <= size { text } else { none }
}

fn shortened(notice: Notice, cut: Cut) -> Text {
  claim result == whole_sentences(notice, cut)

  var text = notices.opening(notice.status)
  for at, sentence in notice.advice {
    if cut.keeps(sentence, at) { text.add(sentence.text) }
  }

  text
}

fn Cut.keeps(self, sentence: Sentence, at: Int) -> Bool {
  Int(sentence.priority) > Int(@priority) or (sentence.priority == @priority and at < @from)
}

// A file of messages puts an apostrophe in a name such as "Pier 1,+2", so that a spreadsheet won't
// run it. That reaches the display with the rest of the cell.
fn width(text: Text) -> Int { text.char_count() + added_apostrophes(text) }

fn added_apostrophes(text: Text) -> Size {
  var writer = csv.Writer.for_people(',')
  writer.write_cell(text)
  writer.take_text().count("'") - text.count("'")
}

// The sentences that give the status, and then some of the advice, each of them whole and in order.
spec fn whole_sentences(notice: Notice, cut: Cut) -> [u8] {
  notices.opening(notice.status).bytes + kept_advice(notice.advice, cut)
}

spec fn kept_advice(advice: [Sentence], cut: Cut) -> [u8] {
  last = advice.last() else return []
  is_dropped = Int(last.priority) < Int(cut.priority)
    or (last.priority == cut.priority and advice.size > cut.from)
  kept_advice(advice[..advice.size - 1], cut) + if is_dropped { [] } else { last.text.bytes }
}

spec fn Cut.comes_before(self, other: Cut) -> Bool {
  Int(@priority) < Int(other.priority) or (@priority == other.priority and @from > other.from)
}

// Every cut that comes before this one leaves the same text, or one that doesn't fit.
spec fn none_fits_before(notice: Notice, size: Int, cut: Cut) -> Bool {
  every other: Cut {
    if 0 <= other.from <= notice.advice.size and other.comes_before(cut) {
      whole_sentences(notice, other) == whole_sentences(notice, cut)
        or text_if_it_fits(notice, other, size) is none
    }
  }
}

// The search has come as far as this cut, which leaves `length` characters.
spec fn has_reached(notice: Notice, size: Int, cut: Cut, length: Int) -> Bool {
  length == whole_sentences(notice, cut).char_count() and none_fits_before(notice, size, cut)
}

// The first cut leaves the whole message.
proof fn drops_nothing(advice: [Sentence], cut: Cut) {
  require cut.priority == :background, cut.from >= advice.size
  claim kept_advice(advice, cut) == notices.joined(advice)

  if advice.size > 0 { drops_nothing(advice[..advice.size - 1], cut) }
}

// Moving the cut past a sentence drops it if it has that priority, and changes nothing else.
proof fn drops_one(advice: [Sentence], cut: Cut) {
  require 0 <= cut.from < Int.max_value()

  spec before = kept_advice(advice, Cut { ..cut, from: cut.from + 1 })
  spec after = kept_advice(advice, cut)
  claim if cut.from < advice.size and advice[cut.from].priority == cut.priority {
    before.char_count() == after.char_count() + advice[cut.from].text.char_count()
  } else {
    before == after
  }

  if advice.size > 0 { drops_one(advice[..advice.size - 1], cut) }
}

// Once one priority's sentences are all gone, the cut is where the next priority's begins.
proof fn drops_them_all(advice: [Sentence], priority: Priority, next: Cut) {
  require Int(next.priority) == Int(priority) + 1, next.from >= advice.size
  claim kept_advice(advice, Cut { priority, from: 0 }) == kept_advice(advice, next)

  if advice.size > 0 { drops_them_all(advice[..advice.size - 1], priority, next) }
}

proof fn keeps_the_platform(notice: Notice, cut: Cut) {
  require cut.priority != :platform or cut.from >= notice.advice.size
  claim every sentence in notice.advice {
    if sentence.priority == :platform { whole_sentences(notice, cut).contains(sentence.text) }
  }

  advice_keeps_the_platform(notice.advice, cut)
}

proof fn advice_keeps_the_platform(advice: [Sentence], cut: Cut) {
  require cut.priority != :platform or cut.from >= advice.size
  claim every sentence in advice {
    if sentence.priority == :platform { kept_advice(advice, cut).contains(sentence.text) }
  }

  if advice.size > 0 { advice_keeps_the_platform(advice[..advice.size - 1], cut) }
}
