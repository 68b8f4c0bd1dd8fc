import ./model_messages
import ./plan { Status }
import ./network_file
import ./samples { file_text, random_network }

const running: Text = "Trains are running from this station."

// A sentence of advice with this many code points, including the space before it.
fn sentence_of(size: Int, letter: Str = "x") -> Text { " {letter.repeat(size - 2)}." }

fn shown(advice: [Text], size: DisplaySize) -> Text {
  sentences = advice.map(text => Sentence { text })
  text_for(Notice { station: "A", status: :train, advice: sentences }, size)
}

test "a message that just fits is kept whole, however many bytes it has" {
  advice = [sentence_of(43, each("x", "É", "駅", "🚇")), sentence_of(41)]
  expect shown(advice, 121) == running + advice[0] + advice[1]
  expect shown(advice, 120) == running + advice[0]
}

test "an accent that's typed apart from its letter counts as a character" {
  advice = [" {"e\u{301}".repeat(41)}."]
  expect shown(advice, 121) == running + advice[0] and shown(advice, 120) == running
}

test "a short sentence is dropped along with a long one before it" {
  expect shown([sentence_of(84), sentence_of(3)], 120) == running
}

test "sentences are dropped one at a time, so one that's gone doesn't come back" {
  advice: List<Sentence> = [
    Sentence { text: sentence_of(50, "a"), priority: :reduced_service },
    Sentence { text: sentence_of(5, "b") },
    Sentence { text: sentence_of(50, "c"), priority: :no_trains },
  ]

  notice = Notice { station: "A", status: :train, advice }
  expect text_for(notice, 141) == running + advice[0].text + advice[2].text
  expect text_for(notice, 136) == running + advice[2].text
}

test "the smallest display still gives the whole status" {
  status = each(Status.all)
  notice = Notice { station: "A", status, advice: [Sentence { text: sentence_of(200) }] }
  expect text_for(notice, 120) == Notice { ..notice, advice: [] }.message()
}

test "every display text is the model's, on both sides of each cut" (seed: u32) {
  set_time_limit(120s)
  subway = random_network(seed)
  plans = Playbook(subway).plans
  each_plan = plans[Int(seed) % plans.size]
  for notice in notices.for_plan(subway, each_plan) {
    texts = model_messages.shortenings(subway, each_plan, notice.station)
    for text in texts {
      exact = text.char_count()
      for size in [exact - 1, exact].filter_map(size => DisplaySize.of(size)) {
        expect text_for(notice, size) == model_messages.display_text(texts, size)
      }
    }
  }
}

test "a station with a closed platform says which to use, on a display of any size" (seed: u32) {
  set_time_limit(120s)
  subway = random_network(seed)
  size: DisplaySize = 120 + Int(seed) % 100
  for each_plan in Playbook(subway).plans {
    for number, line in subway.lines {
      :one_track(single) = each_plan.lines[number] else continue
      inside = line.stops[single.stretch.first + 1..single.stretch.last]
      open = "the platform for trains to {model_messages.terminal(line, single.open_track)}."
      for notice in notices.for_plan(subway, each_plan) {
        if inside.all(stop => stop.station != notice.station) { continue }
        expect text_for(notice, size)
          .contains(" {line.name} line trains in both directions use {open}")
      }
    }
  }
}

test "a display with good news leaves out none of its station's disrupted lines" (seed: u32) {
  set_time_limit(120s)
  subway = random_network(seed)
  size: DisplaySize = 120 + Int(seed) % 100
  for each_plan in Playbook(subway).plans {
    for notice in notices.for_plan(subway, each_plan) {
      text = text_for(notice, size)
      if not text.contains("is running normally") { continue }
      for number, line in subway.lines {
        is_own = line.stops.any(stop => stop.station == notice.station)
        if is_own and not each_plan.lines[number].is_normal(line) {
          expect text.contains(" {line.name} line")
        }
      }
    }
  }
}

test "the least size is the longest text that some display can't shorten" (seed: u32) {
  set_time_limit(120s)
  long_names = file_text(random_network(seed)).replace("\"L", "\"Hammersmith & Cité L")
  book = Playbook(network_file.read(long_names).subway)
  var longest = 120
  for each_plan in book.plans {
    for station in model_messages.stations(book.subway) {
      texts = model_messages.shortenings(book.subway, each_plan, station)
      longest = max(longest, texts[texts.size - 1].char_count())
    }
  }

  expect least_size(book) == longest
}
