// A slow model of what passengers are told. It works out one station at a time, from the plan's
// services and routes, and calls none of the code that writes the messages.
import ./model { routes_of, services_of, stretches }
import ./network { Line, Network, Track }
import ./plan { LinePlan, Plan, Status }
import ./samples { numbers }

// Each station once, in the order that the network first names them.
pub fn stations(subway: Network) -> List<Text> {
  var names = List<Text>()
  for line in subway.lines {
    for stop in line.stops { names.push_unique(stop.station) }
  }

  names
}

pub fn between(line: Line, from: Int, to: Int) -> Text {
  "between {line.stops[from].station} and {line.stops[to].station}"
}

pub fn terminal(line: Line, track: Track) -> Text {
  match track {
    :to_first => line.stops[0].station
    :to_last => line.stops[line.stops.size - 1].station
  }
}

// Says where the line has no trains, or returns none if they run all along it.
pub fn where_no_trains(line: Line, plan: LinePlan) -> Text? {
  gaps = stretches(line, tunnel => {
    services_of(plan).all(service => not numbers(service.first.stop, service.last.stop).has(tunnel))
  })

  if gaps.is_empty() { return none }
  gaps.map(((from, to)) => between(line, from, to)).join(" or ")
}

fn stop_status(line: Line, plan: LinePlan, stop: Int) -> Status {
  if services_of(plan).any(service => service.first.stop <= stop <= service.last.stop) {
    return :train
  }

  is_passed = routes_of(plan).any(route => route.first <= stop <= route.last)
  if is_passed and line.stops[stop].has_bus_stop { :bus } else { :closed }
}

pub fn status(subway: Network, plan: Plan, station: Str) -> Status {
  var offered = List<Status>()
  for number, line in subway.lines {
    if line.stops.find_where(stop => stop.station == station) is some(stop) {
      offered.push(stop_status(line, plan.lines[number], stop))
    }
  }

  if offered.has(:train) { :train } else if offered.has(:bus) { :bus } else { :closed }
}

pub fn message(subway: Network, plan: Plan, station: Str) -> Text {
  sentences(subway, plan, station).join(" ")
}

// A station's message, and then what's left each time that a display drops one more sentence.
pub fn shortenings(subway: Network, plan: Plan, station: Str) -> List<Text> {
  var kept = sentences(subway, plan, station)
  var texts: List<Text> = [kept.join(" ")]
  status_size = if status(subway, plan, station) == :train { 1 } else { 2 }
  own_lines = subway.lines.filter(line => line.stops.any(stop => stop.station == station))
  for group in 1..=3 {
    for at in reverse status_size..kept.size {
      if group_of(kept[at], own_lines) != group { continue }
      _ = kept.remove(at)
      texts.push(kept.join(" "))
    }
  }

  texts
}

// Which of README.md's three groups a sentence is dropped with, or none if it's always kept.
fn group_of(sentence: Str, own_lines: [Line]) -> Int? {
  if sentence.contains("use the platform") { return none }
  if sentence.contains("take the bus from here") { return 3 }
  if sentence.contains("doesn't serve this station") { return 3 }
  is_own = own_lines.any(line => sentence.starts_with("{line.name} line "))
  is_reduced = sentence.contains("from here only run") or sentence.contains("on one track")
  if is_own and is_reduced { 2 } else { 1 }
}

pub fn display_text(texts: [Text], size: Int) -> Text? {
  texts.first_where(text => text.char_list().size <= size)
}

pub fn sentences(subway: Network, plan: Plan, station: Str) -> List<Text> {
  opening: List<Text> = match status(subway, plan, station) {
    :train => ["Trains are running from this station."]
    :bus => ["No trains are running from this station.", "Replacement buses stop here."]
    :closed => ["This station is closed.", "No trains or replacement buses stop here."]
  }

  var own_lines = List<Text>(), other_lines = List<Text>()
  for number, line in subway.lines {
    line_plan = plan.lines[number]
    here = line.stops.find_where(stop => stop.station == station)
    if line_plan is :one_track(single) {
      (from, to) = (single.stretch.first, single.stretch.last)
      how_often = about_every(single.service.interval)
      news = "{line.name} line trains run {how_often}, on one track {between(line, from, to)}."
      if here is none { other_lines.push(news) } else { own_lines.push(news) }
      if here is some(stop) and numbers(from + 1, to).has(stop) {
        platform = "the platform for trains to {terminal(line, single.open_track)}"
        own_lines.push("{line.name} line trains in both directions use {platform}.")
      }

      continue
    }

    gaps = where_no_trains(line, line_plan) else {
      if here is not none { own_lines.push("The {line.name} line is running normally.") }
      continue
    }

    no_trains = "There are no {line.name} line trains {gaps}."
    if here is some(stop) {
      own_lines.extend(ways_on(line, line_plan, stop))
      own_lines.push(no_trains)
      own_lines.extend(bus_sentences(line, line_plan, subway.buses.interval))
    } else {
      other_lines.push(no_trains)
    }
  }

  opening + own_lines + other_lines
}

fn ways_on(line: Line, plan: LinePlan, stop: Int) -> List<Text> {
  for service in services_of(plan) {
    if service.first.stop <= stop <= service.last.stop {
      ends = between(line, service.first.stop, service.last.stop)
      return ["{line.name} line trains from here only run {ends}, {about_every(service.interval)}."]
    }
  }

  if stop_status(line, plan, stop) == :bus {
    return ["For the {line.name} line, take the bus from here."]
  }

  var others = List<Text>()
  for outward in [numbers(0, stop).reversed(), numbers(stop + 1, line.stops.size)] {
    if outward.first_where(at => stop_status(line, plan, at) != :closed) is some(at) {
      others.push(line.stops[at].station)
    }
  }

  not_served = "The {line.name} line doesn't serve this station."
  if others.is_empty() { [not_served] } else { [not_served, "Use {others.join(" or ")} instead."] }
}

fn bus_sentences(line: Line, plan: LinePlan, interval: Int) -> List<Text> {
  routes_of(plan).map(route => {
    passed = numbers(route.first + 1, route.last).map(at => line.stops[at])
    skipped = passed.filter(stop => not stop.has_bus_stop).map(stop => stop.station)
    but: Text = if skipped.is_empty() { "" } else { ", but don't stop at {skipped.join(" or ")}" }
    ends = between(line, route.first, route.last)
    "{line.name} line buses run {ends}, {about_every(interval)}{but}."
  })
}

fn about_every(interval: Int) -> Text {
  var minutes = 1
  while minutes * 60 < interval { minutes += 1 }
  if minutes == 1 { "about every minute" } else { "about every {minutes} minutes" }
}
