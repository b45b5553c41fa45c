// What keeps a closing lane from closing: the junctions that may still be sending people into it.
import ./layout { Group }
import ./safety { holds_lane }
import ./sign { Signs }
import ./trails { Trails }

// Returns the junctions that hold a lane. One that holds it by a trail may have no sign, or be
// gone.
pub fn holders(signs: Signs, trails: Trails, lane: Str, now: Moment) -> Set<Text> {
  claim every junction: Text {
    result.has(junction) == holds_lane(signs, trails, now, junction, lane)
  }

  var junctions = Set<Text>()
  for junction in signs.all().keys() {
    if signs.read(junction, sign => Group.all.any(group => sign.may_point_at(lane, group)))
        == true {
      junctions.add(junction)
    }
  }

  for junction in trails.all().keys() {
    if trails.read(junction, row => row.any(trail => trail.to == lane and trail.is_followed(now)))
        == true {
      junctions.add(junction)
    }
  }

  junctions
}
