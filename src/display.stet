// Cuts a station's message to fit its displays.
import csv
import ./network { DisplaySize }
import ./notices { Notice, Priority, Sentence, kept_advice }
import ./playbook { Playbook }
import ./rules

// The smallest display that holds each station's status and platform, under every plan.
pub fn least_size(book: Playbook) -> Int {
  var least = network.min_display
  for plan in book.plans {
    for number, line in book.subway.lines {
      if plan.lines[number].one_track is none { continue }
      for at, stop in line.stops {
        advice = notices.shared_platform_news(line, plan.lines[number], at)
        least =
          max(least, width(Notice { station: stop.station, status: :train, advice }.message()))
      }
    }
  }

  least
}

// Drops sentences until the rest fits: the lowest priority first, and last first within each.
pub fn text_for(notice: Notice, size: DisplaySize) -> Text {
  claim width(result) <= size

  // It's the first text in that order that fits.
  claim any priority: Priority {
    any at in 0..=notice.advice.size {
      result == notice.whole_sentences(priority, at)
        and none_fits_before(notice, size, priority, at)
    }
  }

  claim if notice.message().char_count() + added_apostrophes(notice.message()) <= size {
    result == notice.message()
  }

  // A display never overflows, and always gives the status and which platform to use.
  claim result.char_count() <= size
  claim result.starts_with(rules.words_for(notice.status))
  claim every sentence in notice.advice {
    if sentence.priority == :platform { result.contains(sentence.text) }
  }

  // Counting apostrophes is slow, so it's only done for a text that's short enough without them.
  message = notice.message()
  var length = message.char_count()
  proof keeps_the_platform(notice, :background, notice.advice.size)
  if length <= size and width(message) <= size { return message }

  spec all = notice.advice.size
  for rank in 0..Int(Priority.platform) {
    invariant length == notice.whole_sentences(Priority.all[rank], all).char_count()
    invariant none_fits_before(notice, size, Priority.all[rank], all)

    priority = Priority.all[rank]
    for at, sentence in reverse notice.advice {
      invariant length == notice.whole_sentences(priority, at).char_count()
      invariant none_fits_before(notice, size, priority, at)

      proof drops_one(notice.advice, priority, at)
      if sentence.priority != priority { continue }
      proof keeps_the_platform(notice, priority, at + 1)
      if length <= size and cut_if_it_fits(notice, priority, at + 1, size) is some(text) {
        return text
      }

      length -= sentence.text.char_count()
    }

    proof drops_them_all(notice.advice, priority, Priority.all[rank + 1], all)
  }

  proof keeps_the_platform(notice, :platform, all)
  cut_if_it_fits(notice, :platform, notice.advice.size, size)
    else panic("a display below the least size is refused")
}

fn cut_if_it_fits(notice: Notice, priority: Priority, at: Int, size: Int) -> Text? {
  claim (result is not none) == (width(notice.cut(priority, at)) <= size)

  text = notice.cut(priority, at)
  if width(text) <= size { text } else { none }
}

// Every cut that comes before this one leaves the same text, or one that doesn't fit.
spec fn none_fits_before(notice: Notice, size: Int, priority: Priority, at: Int) -> Bool {
  every other: Priority {
    every other_at in 0..=notice.advice.size {
      if Int(other) < Int(priority) or (other == priority and other_at > at) {
        notice.whole_sentences(other, other_at) == notice.whole_sentences(priority, at)
          or cut_if_it_fits(notice, other, other_at, size) is none
      }
    }
  }
}

// A file of messages puts an apostrophe in a name such as "Pier 1,+2", so that a spreadsheet won't
// run it. That reaches the display with the rest of the cell.
fn width(text: Text) -> Int { text.char_count() + added_apostrophes(text) }

fn added_apostrophes(text: Text) -> Size {
  var writer = csv.Writer.for_people(',')
  writer.write_cell(text)
  writer.take_text().count("'") - text.count("'")
}

// Moving the cut past a sentence drops it if it has that priority, and changes nothing else.
proof fn drops_one(advice: [Sentence], priority: Priority, at: Int) {
  require at >= 0

  spec (before, after) = (kept_advice(advice, priority, at + 1), kept_advice(advice, priority, at))
  claim if at < advice.size and advice[at].priority == priority {
    before.char_count() == after.char_count() + advice[at].text.char_count()
  } else {
    before == after
  }

  if advice.size > 0 { drops_one(advice[..advice.size - 1], priority, at) }
}

// Once one priority's sentences are all gone, the cut is where the next priority's begins.
proof fn drops_them_all(advice: [Sentence], priority: Priority, next: Priority, at: Int) {
  require Int(next) == Int(priority) + 1, at >= advice.size
  claim kept_advice(advice, priority, 0) == kept_advice(advice, next, at)

  if advice.size > 0 {
    drops_them_all(advice[..advice.size - 1], priority, next, at)
  }
}

proof fn keeps_the_platform(notice: Notice, priority: Priority, at: Int) {
  require priority != :platform or at >= notice.advice.size
  claim every sentence in notice.advice {
    if sentence.priority == :platform {
      notice.whole_sentences(priority, at).contains(sentence.text)
    }
  }

  advice_keeps_the_platform(notice.advice, priority, at)
}

proof fn advice_keeps_the_platform(advice: [Sentence], priority: Priority, at: Int) {
  require priority != :platform or at >= advice.size
  claim every sentence in advice {
    if sentence.priority == :platform { kept_advice(advice, priority, at).contains(sentence.text) }
  }

  if advice.size > 0 {
    advice_keeps_the_platform(advice[..advice.size - 1], priority, at)
  }
}
