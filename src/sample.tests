// The small halls that many tests share. In their pictures, `=` is walked both ways.
import ./layout { Arrow, Corridor, Description, Direction, Group, Lane }
import ./sign { Arrows, Sign }

pub fn corridor(from: Str, direction: Direction, to: Str, meters: Int) -> Corridor {
  Corridor { name: "{from}-{to}", from, direction, to, meters, has_stairs: false }
}

//             green-1       green-2
//                |             |
//   entry ---- west ======== east
//     |                        |
//     +-- stairs -- red -------+
pub fn sample_hall() -> Description {
  Description {
    junctions: ["entry", "west", "east"],
    lanes: [
      Lane { name: "green-1", accepts: [:no_goods, :no_goods_step_free] },
      Lane { name: "green-2", accepts: [:no_goods, :no_goods_step_free] },
      Lane { name: "red", accepts: [:goods, :goods_step_free], seconds_per_passenger: 90 },
    ],
    corridors: [
      corridor("entry", :ahead, "west", 20),
      Corridor { ..corridor("entry", :right, "red", 15), name: "stairs", has_stairs: true },
      corridor("west", :left, "green-1", 10),
      Corridor { ..corridor("west", :ahead, "east", 30), name: "concourse" },
      Corridor { ..corridor("east", :back, "west", 30), name: "concourse" },
      corridor("east", :left, "green-2", 10),
      corridor("east", :right, "red", 10),
    ],
  }
}

// A hall of these corridors, whose lanes take everyone. A place that no corridor leaves is a lane.
pub fn hall_of(corridors: [Corridor]) -> Description {
  junctions = Set.of(corridors.map(each_one => each_one.from))
  lanes = Set.of(corridors.map(each_one => each_one.to)).difference(junctions)
  Description {
    junctions: junctions.keys(),
    lanes: lanes.map(name => Lane { name, accepts: copy Group.all[..] }),
    corridors,
  }
}

//   one                   two
//    |                     |
//   west ==== split ==== east
//          w           e
pub fn two_wings(more: [Corridor] = []) -> Description {
  wings: List<Corridor> = [
    Corridor { ..corridor("split", :left, "west", 30), name: "w" },
    Corridor { ..corridor("split", :right, "east", 30), name: "e" },
    Corridor { ..corridor("west", :back, "split", 30), name: "w" },
    Corridor { ..corridor("east", :back, "split", 30), name: "e" },
    corridor("west", :ahead, "one", 10),
    corridor("east", :ahead, "two", 10),
  ]

  hall_of(wings + more)
}

//   entry ==== lift ==== upper ---- one
//     |                    |
//     +------- ramp -------+
pub fn lift_hall() -> Description {
  hall_of([
    Corridor { ..corridor("entry", :left, "upper", 10), name: "lift" },
    Corridor { ..corridor("upper", :back, "entry", 10), name: "lift" },
    Corridor { ..corridor("entry", :right, "upper", 80), name: "ramp" },
    Corridor { ..corridor("upper", :ahead, "one", 10), name: "exit" },
  ])
}

// A sign that has confirmed one arrow for a group, and been sent another unless they're the same.
pub fn sign_showing(group: Group, confirmed: Arrow?, pending: Arrow?) -> Sign {
  var sign = Sign.blank()
  sign.send(only_for(group, confirmed), Moment.epoch())
  _ = sign.confirm(1)
  if pending != confirmed { sign.send(only_for(group, pending), Moment.epoch()) }
  sign
}

fn only_for(group: Group, arrow: Arrow?) -> Arrows {
  if arrow is some(shown) { Map.of_pairs([(group, shown)]) } else { Map() }
}

// What the steady clock says, in a test that never sets the date. It has been running for an hour
// at the epoch, so that its distant past is never recent.
pub fn steady_at(now: Moment) -> MonotonicTime {
  MonotonicTime.distant_past() + 1h + (now - Moment.epoch())
}
