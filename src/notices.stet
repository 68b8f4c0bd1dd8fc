// Each station's status under a plan, and the message for its passengers.
import ./buses { Route }
import ./network { Line, Network }
import ./plan { LinePlan, Plan, Status, TwoTracks }
import ./rules
import ./single_track { SingleTrack }

// A display drops sentences in this order.
pub type Priority =
  | background       // All the rest, including any news of lines that don't call here.
  | reduced_service  // A line's trains call here, but are turned short or share one track.
  | no_trains        // A line's trains don't call here.
  | platform         // Which platform to use. This is never dropped.

// Its text begins with the space that parts it from the sentence before.
pub data Sentence { text: Text, priority: Priority = :background }

// The message's first sentences come from the status, so the two can't disagree. The advice is
// kept a sentence at a time, since a full stop may be part of a name.
pub data Notice { station: Text, status: Status, advice: List<Sentence> }

pub fn Notice.message(self) -> Text {
  claim result == opening(@status).bytes + joined(@advice)
  claim result.starts_with(rules.words_for(@status))

  var text = opening(@status)
  for sentence in @advice { text.add(sentence.text) }
  text
}

pub spec fn joined(advice: [Sentence]) -> [u8] {
  last = advice.last() else return []
  joined(advice[..advice.size - 1]) + last.text.bytes
}

pub table opening(status: Status) -> Text {
  :train  => "Trains are running from this station."
  :bus    => "No trains are running from this station. Replacement buses stop here."
  :closed => "This station is closed. No trains or replacement buses stop here."
}

// Returns a notice for each station, in the order that the network first names them.
pub fn for_plan(subway: Network, plan: Plan) -> List<Notice> {
  require plan.lines.size == subway.lines.size
  claim every line in subway.lines {
    every stop in line.stops {
      any notice in result { notice.station == stop.station }
    }
  }

  claim every a in 0..result.size {
    every b in 0..a { result[a].station != result[b].station }
  }

  claim every notice in result {
    notice.status == rules.status_of(subway, plan, notice.station)
  }

  by_train = stations_with(subway, plan, :train)
  by_bus = stations_with(subway, plan, :bus)
  advice = advice_by_station(subway, plan)
  subway.stations().map(station => Notice {
    station,
    // Where lines meet, a station has the best that any of them offers.
    status: if by_train.has(station) {
      :train
    } else if by_bus.has(station) {
      :bus
    } else {
      :closed
    },
    advice: advice.get(station) else panic("every station has advice"),
  })
}

// The stations that have this status on at least one of their lines.
fn stations_with(subway: Network, plan: Plan, status: Status) -> Set<Text> {
  require plan.lines.size == subway.lines.size
  claim every station: Text {
    result.has(station) == rules.is_offered(subway, plan, station, status)
  }

  var stations = Set<Text>()
  for number, line in subway.lines {
    invariant every station: Text {
      stations.has(station) == any done in 0..number {
        rules.line_offers(subway.lines[done], plan.lines[done], station, status)
      }
    }

    stations.add_all(line_stations_with(line, plan.lines[number], status))
  }

  stations
}

fn line_stations_with(line: Line, plan: LinePlan, status: Status) -> Set<Text> {
  claim every station: Text {
    result.has(station) == rules.line_offers(line, plan, station, status)
  }

  var stations = Set<Text>()
  for at, stop in line.stops {
    if plan.status(line, at) == status { stations.add(stop.station) }
  }

  stations
}

// A station hears all about its own lines, and then only where other lines have no trains or one
// track.
fn advice_by_station(subway: Network, plan: Plan) -> Map<Text, List<Sentence>> {
  var advice = Map<Text, List<Sentence>>()
  for number, line in subway.lines {
    by_stop = match plan.lines[number] {
      :two_tracks(running) => two_track_advice(line, running, subway.buses.interval)
      :one_track(single) => one_track_advice(line, single)
    }

    for stop, sentences in take by_stop {
      advice.get_or_insert(line.station(stop), []).append(sentences)
    }
  }

  for number, line in subway.lines {
    if plan.lines[number].is_normal(line) { continue }
    news = news_for_other_lines(line, plan.lines[number])
    own_stations = Set.of(line.stops.map(stop => stop.station))
    for station, edit sentences in advice {
      if not own_stations.has(station) { sentences.extend(news) }
    }
  }

  advice
}

// What each of the line's own stops hears of it, in order along the line.
fn two_track_advice(line: Line, plan: TwoTracks, bus_interval: Int) -> List<List<Sentence>> {
  if plan.is_normal(line) {
    normal: List<Sentence> = [Sentence { text: " The {line.name} line is running normally." }]
    return List.filled(line.stops.size, normal)
  }

  news = gap_news(line, plan) + bus_news(line, plan, bus_interval)
  List.filled_by(line.stops.size, stop => news_from_here(line, plan, stop) + news)
}

fn one_track_advice(line: Line, single: SingleTrack) -> List<List<Sentence>> {
  news: List<Sentence> = [
    Sentence { text: one_track_news(line, single), priority: :reduced_service },
  ]
  List.filled_by(line.stops.size, stop => news + platform_to_use(line, single, stop))
}

fn news_for_other_lines(line: Line, plan: LinePlan) -> List<Sentence> {
  match plan {
    :two_tracks(running) => gap_news(line, running)
    :one_track(single) => [Sentence { text: one_track_news(line, single) }]
  }
}

// What a line that has lost track still offers at one of its stops.
fn news_from_here(line: Line, plan: TwoTracks, stop: Int) -> List<Sentence> {
  if plan.services.first_where(service => service.calls_at(stop)) is some(service) {
    ends = between(line, service.first.stop, service.last.stop)
    text = " {line.name} line trains from here only run {ends}, {how_often(service.interval)}."
    return [Sentence { text, priority: :reduced_service }]
  }

  if plan.status(line, stop) == :bus {
    text = " For the {line.name} line, take the bus from here."
    return [Sentence { text, priority: :no_trains }]
  }

  text = " The {line.name} line doesn't serve this station."
  [Sentence { text, priority: :no_trains }] + nearest_news(line, plan, stop)
}

// Which platform to use, at a stop where the other is closed.
pub fn platform_to_use(line: Line, single: SingleTrack, stop: Int) -> List<Sentence> {
  track = single.shared_platform(stop) else return []
  platform = "the platform for trains to {line.destination(track)}"
  text = " {line.name} line trains in both directions use {platform}."
  [Sentence { text, priority: :platform }]
}

fn nearest_news(line: Line, plan: TwoTracks, stop: Int) -> List<Sentence> {
  nearest = [served_before(line, plan, stop), served_after(line, plan, stop)]
  names = nearest.filter_map(found => found).map(at => line.station(at))
  if names.is_empty() { [] } else { [Sentence { text: " Use {names.join(" or ")} instead." }] }
}

// The nearest earlier stop where the line's trains or buses call.
fn served_before(line: Line, plan: TwoTracks, stop: Int) -> Int? {
  claim if result is some(at) {
    0 <= at < stop and rules.two_track_status(line, plan, at) != :closed
  }

  claim rules.are_all_closed(line, plan, (result else -1) + 1, stop)

  for at in reverse 0..stop {
    if plan.status(line, at) != :closed { return at }
  }

  none
}

fn served_after(line: Line, plan: TwoTracks, stop: Int) -> Int? {
  claim if result is some(at) {
    stop < at < line.stops.size and rules.two_track_status(line, plan, at) != :closed
  }

  claim rules.are_all_closed(line, plan, stop + 1, result else line.stops.size)

  for at in stop + 1..line.stops.size {
    if plan.status(line, at) != :closed { return at }
  }

  none
}

fn one_track_news(line: Line, single: SingleTrack) -> Text {
  stretch = between(line, single.stretch.first, single.stretch.last)
  " {line.name} line trains run {how_often(single.service.interval)}, on one track {stretch}."
}

fn gap_news(line: Line, plan: TwoTracks) -> List<Sentence> {
  gaps = plan.gaps(line).map(((from, to)) => between(line, from, to))
  [Sentence { text: " There are no {line.name} line trains {gaps.join(" or ")}." }]
}

fn bus_news(line: Line, plan: TwoTracks, interval: Int) -> List<Sentence> {
  plan.routes.map(route => Sentence { text: route_news(line, route, interval) })
}

fn route_news(line: Line, route: Route, interval: Int) -> Text {
  news =
    " {line.name} line buses run {between(line, route.first, route.last)}, {how_often(interval)}"
  skipped = line.stops[route.first..route.last].filter(stop => not stop.has_bus_stop)
  if skipped.is_empty() { return "{news}." }
  "{news}, but don't stop at {skipped.map(stop => stop.station).join(" or ")}."
}

pub fn between(line: Line, from: Int, to: Int) -> Text {
  "between {line.station(from)} and {line.station(to)}"
}

// This rounds up, so that passengers are never promised more than the plan gives.
fn how_often(interval: Int) -> Text {
  minutes = interval.ceil_div(60)
  if minutes == 1 { "about every minute" } else { "about every {minutes} minutes" }
}
