import ./blockage { Blockage, Place, Power }
import ./model_messages
import ./network_file
import ./playbook { Playbook }
import ./samples { random_network, riverton, riverton_text }

fn heard_at(station: Str, place: Place, power: Power) -> Text {
  subway = riverton()
  all = for_plan(subway, plan.respond(subway, Blockage { line: 0, place, power }))
  notice = all.first_where(notice => notice.station == station) else panic("it's listed")
  "{notice.status}: {notice.message()}"
}

const red_news: Str = " There are no Red line trains between Fairground and Riverside. Red line buses run between Fairground and Riverside, about every 5 minutes, but don't stop at Old Town."

test "a station with trains hears how far and how often they go" {
  expect heard_at("Airport", :at(4), :on)
    == "train: Trains are running from this station. Red line trains from here only run between "
      + "Airport and Fairground, about every 5 minutes.{red_news}"
}

test "a station with only buses is told to take them" {
  expect heard_at("St Anne's", :at(4), :on)
    == "bus: No trains are running from this station. Replacement buses stop here. "
      + "For the Red line, take the bus from here.{red_news}"
}

test "a closed station hears where to go instead" {
  expect heard_at("Old Town", :at(4), :on)
    == "closed: This station is closed. No trains or replacement buses stop here. "
      + "The Red line doesn't serve this station. Use Central or Riverside instead.{red_news}"
}

test "an interchange has trains while any of its lines does" {
  expect heard_at("Central", :at(4), :on)
    == "train: Trains are running from this station. For the Red line, take the bus from here."
      + "{red_news} The Blue line is running normally."
  expect heard_at("Central", :at(4), :off).starts_with("bus: No trains")
}

test "a station on another line only hears where the trains have stopped" {
  expect heard_at("Zoo", :at(4), :on)
    == "train: Trains are running from this station. The Green line is running normally. "
      + "There are no Red line trains between Fairground and Riverside."
}

test "every station hears of a single track, and those inside it hear which platform to use" {
  text = riverton_text().replace("trains 17", "trains 17 single-track 30 margin 1")
  subway = network_file.read(text).subway
  blocked = Blockage { line: 0, place: :at(4), power: :on, only: :to_last }
  all = for_plan(subway, plan.respond(subway, blocked))
  heard = Map.of(all, one => (one.station, one.advice.map(sentence => sentence.text)))
  news = " Red line trains run about every 27 minutes, on one track between Cargo Village and University."
  platform = " Red line trains in both directions use the platform for trains to Airport."
  expect heard.get("Cargo Village") == [news]
  expect heard.get("Fairground") == [news, platform]
  expect heard.get("Central") == [news, platform, " The Blue line is running normally."]
  expect heard.get("University") == [news, " The Green line is running normally."]
  expect heard.get("Harbor") == [" The Blue line is running normally.", news]
}

test "every station's whole message is the model's, in every plan" (seed: u32) {
  set_time_limit(120s)
  subway = random_network(seed)
  for each_plan in Playbook(subway).plans {
    all = for_plan(subway, each_plan)
    expect all.map(notice => notice.station) == model_messages.stations(subway)
    for notice in all {
      expect notice.status == model_messages.status(subway, each_plan, notice.station)
      expect notice.message() == model_messages.message(subway, each_plan, notice.station)
    }
  }
}

expect how_often(60) == "about every minute" and how_often(61) == "about every 2 minutes"
