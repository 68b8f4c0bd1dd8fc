// The edition that's printed on each page, so that old printouts can be told from new ones.
//
// Careful: every byte that's hashed here has to stay as it is, or pages that are still right would
// look out of date. The plans' text is how their types once printed. It's written out by hand so
// that those types can be renamed or reshaped, and it mustn't be changed to match them.
import codec
import sha256
import ./buses { Route }
import ./network { Crossover, Side }
import ./plan { LinePlan, TwoTracks }
import ./playbook { Playbook }
import ./single_track { SingleTrack, Stretch }
import ./trains { Service }

// The plans count too, since another version of this program may answer the same file differently.
pub fn of(network_text: Str, book: Playbook) -> Text {
  var hash = sha256.Sha256.new()
  hash.add("{network_text}[")
  for number, plan in book.plans {
    if number > 0 { hash.add(", ") }
    hash.add("Plan \{ lines: [{plan.lines.map(line => line_text(line)).join(", ")}] }")
  }

  hash.add("]{book.entries.map(entry => entry.plan)}")
  codec.hex(hash.digest()).first_bytes(8)
}

fn line_text(plan: LinePlan) -> Text {
  (services, routes, one_track): (Text, Text, Text) = match plan {
    :two_tracks(TwoTracks { services, routes }) => (
      services.map(service => service_text(service)).join(", "),
      routes.map(route => route_text(route)).join(", "),
      "none",
    )
    :one_track(single) => (service_text(single.service), "", "some({single_track_text(single)})")
  }

  "LinePlan \{ services: [{services}], routes: [{routes}], one_track: {one_track} }"
}

fn service_text(service: Service) -> Text {
  Service { first, last, interval, trains } = service
  "Service \{ first: Turn {crossover_text(first.stop, first.crossover)}, "
    + "last: Turn {crossover_text(last.stop, last.crossover)}, "
    + "interval: {interval}, trains: {trains} }"
}

fn route_text(route: Route) -> Text {
  Route { first, last } = route
  "Route \{ first: {first}, last: {last} }"
}

fn single_track_text(single: SingleTrack) -> Text {
  SingleTrack { service: _, stretch, open_track, margin } = single
  Stretch { first, last, first_crossing, last_crossing } = stretch
  track: Str = if open_track == :to_first { "to_first" } else { "to_last" }
  "SingleTrack \{ stretch: Stretch \{ first: {first}, last: {last}, "
    + "first_crossing: Crossing {crossover_text(first_crossing.stop, first_crossing.crossover)}, "
    + "last_crossing: Crossing {crossover_text(last_crossing.stop, last_crossing.crossover)} }, "
    + "open: {track}, margin: {margin} }"
}

fn crossover_text(stop: Int, crossover: Crossover) -> Text {
  Crossover { turn, berths, side, from } = crossover
  "\{ stop: {stop}, crossover: Crossover \{ turn: {turn}, berths: {berths}, side: {side_text(side)}, from: {side_text(from)} } }"
}

table side_text(side: Side?) -> Str {
  none          => "none"
  some(:before) => "some(before)"
  some(:after)  => "some(after)"
}
