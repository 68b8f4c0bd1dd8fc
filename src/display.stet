// Cuts a station's message to fit its displays.
import csv
import ./network { DisplaySize }
import ./notices { Notice, Priority, Sentence, kept_advice }
import ./playbook { Playbook }
import ./rules

// The smallest display that holds each station's status and platform, under every plan.
pub fn least_size(book: Playbook) -> Int {
  var least = network.min_display
  for plan in book.plans {
    for number, line in book.subway.lines {
      if plan.lines[number].one_track is none { continue }
      for at, stop in line.stops {
        advice = notices.shared_platform_news(line, plan.lines[number], at)
        least =
          max(least, width(Notice { station: stop.station, status: :train, advice }.message()))
      }
    }
  }

  least
}

// Drops sentences until the rest fits: the lowest priority first, and last first within each.
pub fn text_for(notice: Notice, size: DisplaySize) -> Text {
  claim width(result) <= size

  // It's the first text in that order that fits.
  claim any priority: Priority {
    any at in 0..=notice.advice.size {
      result == notice.whole_sentences(priority, at)
        and none_fits_before(notice, size, priority, at)
    }
  }

  claim if width(notice.message()) <= size { result == notice.message() }

  // A display never overflows, and always gives the status and which platform to use.
  claim result.char_count() <= size
  claim result.starts_with(rules.words_for(notice.status))
  claim every sentence in notice.advice {
    if sentence.priority == :platform { result.contains(sentence.text) }
  }

  var length = notice.message().char_count()
  for priority in Priority.all {
    for at, sentence in reverse notice.advice {
      if sentence.priority != priority or priority == :platform { continue }
      if length <= size {
        text = notice.cut(priority, at + 1)
        if width(text) <= size { return text }
      }

      length -= sentence.text.char_count()
    }
  }

  text = notice.cut(:platform, notice.advice.size)
  if width(text) > size { panic("a display below the least size is refused") }
  text
}

spec fn none_fits_before(notice: Notice, size: Int, priority: Priority, at: Int) -> Bool {
  every other: Priority {
    every other_at in 0..=notice.advice.size {
      if Int(other) < Int(priority) or (other == priority and other_at > at) {
        notice.whole_sentences(other, other_at) == notice.whole_sentences(priority, at)
          or width(notice.cut(other, other_at)) > size
      }
    }
  }
}

// A file of messages puts an apostrophe in a name such as "Pier 1,+2", so that a spreadsheet won't
// run it. That reaches the display with the rest of the cell.
fn width(text: Text) -> Int { text.char_count() + added_apostrophes(text) }

fn added_apostrophes(text: Text) -> Size {
  var writer = csv.Writer.for_people(',')
  writer.write_cell(text)
  writer.take_text().count("'") - text.count("'")
}
