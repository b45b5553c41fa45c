// Walks a flight through the hall with two wings, a second at a time. Unlike the service, this
// knows where each passenger is, so it judges the signs by what happens to people.
import random
import ./layout { Layout }
import ./sample { steady_at, two_wings }
import ./state { State }

const flight_size = 300

// `delay` is how much longer than a meter a second they take over each corridor.
data Passenger { heading_to: Text, arrives_at: Int, delay: Int, passed: List<Text> = [] }

test "nobody on a flight passes a junction twice" (seed: u64) {
  var rng = random.new(seed), state = State()
  layout = Layout(two_wings())
  state.replace_layout(layout)
  for junction in layout.junctions { state.put_up_sign(junction) }
  for name, _ in layout.lanes { state.set_lane_open(name, true, Moment.epoch()) }

  var walking = List<Passenger>(), entered_at = 20  // once the signs have lit up
  for _ in 0..flight_size {
    entered_at += rng.below(4)
    walking.push(Passenger { heading_to: "split", arrives_at: entered_at, delay: rng.below(30) })
  }

  var queued = Map.of(layout.lanes.keys(), name => (copy name, 0)), second = 0
  while not walking.is_empty() {
    now = Moment.epoch() + Duration.from_seconds(second)
    for name, lane in layout.lanes {
      if second % lane.seconds_per_passenger == 0 and queued[name] > 0 { queued[name] -= 1 }
      state.report_queue(name, queued[name], now)
    }

    junction = layout.junctions.keys()[second % layout.junctions.size]
    state.confirm(junction, state.poll(junction, now, steady_at(now)).latest_version(), now)

    for edit passenger in walking {
      if passenger.arrives_at != second { continue }
      place = copy passenger.heading_to
      sign = state.signs.get(place) else {
        queued[place] += 1
        continue
      }

      expect not passenger.passed.has(place)
      corridor = layout.corridors[(place, sign.confirmed[:no_goods].direction)]
      passenger.passed.push(place)
      passenger.heading_to = corridor.to
      passenger.arrives_at += corridor.meters + passenger.delay
    }

    walking.retain(passenger => passenger.arrives_at > second)
    second += 1
  }

  // The flight was shared out, so the signs did change while people were walking.
  expect queued.all((_, passengers) => passengers > flight_size / 5)
}
