// A slow model of working on one track. It tries every stretch and runs each timetable train by
// train, and calls none of the planning code.
import ./blockage { Blockage }
import ./model
import ./network { Line, Track }
import ./plan { LinePlan }
import ./samples { numbers }
import ./single_track { Crossing, SingleTrack, Stretch }
import ./trains { Service, Turn }

// Returns none where the plan for both tracks applies.
pub fn answer(line: Line, blockage: Blockage, usable: [Bool]) -> LinePlan? {
  (closed, sharing) = (try blockage.only, try line.sharing)
  by_time = stretches(line, blockage, usable).sorted_by(one => time(line, one.first, one.last))
  stretch = try by_time.first()
  available = trains_for(line, stretch)
  if available < 1 { return none }

  var choices = List<Service>()
  end = line.tunnels.size
  for a in model.crossovers_for(line, usable, 0, :after) {
    for b in model.crossovers_for(line, usable, end, :before) {
      (first, last) = (Turn { stop: 0, crossover: a }, Turn { stop: end, crossover: b })
      var interval = least_interval(line, stretch, sharing.margin, first, last)
      while fleet(line, stretch, first, last, interval) > available {
        interval += 30 - interval % 30
      }

      needed = fleet(line, stretch, first, last, interval)
      choices.push(Service { first, last, interval, trains: needed })
    }
  }

  service = model.best_of(choices)
  if service.interval > sharing.longest_interval { return none }
  open_track = try Track.all.first_where(track => track != closed)
  :one_track(SingleTrack { service, stretch, open_track, margin: sharing.margin })
}

fn time(line: Line, from: Int, to: Int) -> Int {
  numbers(from, to).sum(at => Int(line.tunnels[at].run))
}

// Counts stations and tunnels together along the line, so that station n is at 2n.
fn position(crossing: Crossing) -> Int {
  2 * crossing.stop + match crossing.crossover.side {
    none => 0
    some(:before) => -1
    some(:after) => 1
  }
}

fn stretches(line: Line, blockage: Blockage, usable: [Bool]) -> List<Stretch> {
  var blocked = numbers(0, usable.size).filter(at => not usable[at]).map(at => 2 * at + 1)
  if blockage.place is :at(stop) { blocked.push(2 * stop) }
  all = numbers(0, line.stops.size).flat_map(stop => {
    line.stops[stop].crossovers.map(crossover => Crossing { stop, crossover })
  })

  two_way = all.filter(crossing => crossing.crossover.from is none)
  var found = List<Stretch>()
  for first_crossing in two_way {
    for last_crossing in two_way {
      (a, b) = (position(first_crossing), position(last_crossing))
      if blocked.all(at => a < at < b) {
        found.push(Stretch { first: a / 2, last: (b + 1) / 2, first_crossing, last_crossing })
      }
    }
  }

  found
}

fn trains_for(line: Line, stretch: Stretch) -> Int {
  one_way = time(line, 0, line.tunnels.size)
  var count = 0
  for _ in 0..one_way + line.last_turn + one_way + line.first_turn by line.interval { count += 1 }
  for _ in 0..time(line, stretch.first, stretch.last) by line.interval { count -= 1 }
  for at, stop in line.stops {
    if at <= stretch.first or at >= stretch.last { count += stop.spares }
  }

  count
}

fn least_interval(line: Line, stretch: Stretch, margin: Int, first: Turn, last: Turn) -> Int {
  each_way = time(line, stretch.first, stretch.last) + margin
  spacings = [first, last].map(turn => model.shortest_spacing(turn.crossover))
  (spacings + [Int(line.interval), each_way + each_way]).sorted()[3]
}

// Sends a train into the single track at each turn, and adds one whenever none is waiting at that
// end. Times are in half seconds.
fn fleet(line: Line, stretch: Stretch, first: Turn, last: Turn, interval: Int) -> Int {
  end = line.tunnels.size
  until_ready = [
    2 * (time(line, stretch.first, end) + last.crossover.turn + time(line, stretch.last, end)),
    2 * (time(line, 0, stretch.last) + first.crossover.turn + time(line, 0, stretch.first)),
  ]

  var ready = [Deque<Int>(), Deque<Int>()], count = 0
  for turn in 0..until_ready.sum() / interval + 4 {
    (now, side) = (turn * interval, turn % 2)
    if ready[side].first() is some(since) and since <= now {
      _ = ready[side].pop_front()
    } else {
      count += 1
    }

    ready[1 - side].push_back(now + until_ready[side])
  }

  count
}

pub fn oddities(line: Line, single: SingleTrack, service: Service) -> List<Text> {
  var found = List<Text>()
  stretch = single.stretch
  if stretch.last_crossing.stop != stretch.last {
    found.push("a single track that ends in a tunnel")
  }

  if service.interval > least_interval(line, stretch, single.margin, service.first, service.last) {
    found.push("a single track that's short of trains")
  }

  if line.stops[stretch.first + 1..stretch.last].any(stop => stop.spares > 0) {
    found.push("a single track with a spare inside")
  }

  found
}
