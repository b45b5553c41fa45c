// The arrows that signs have dropped, but that people are taken to be still following.
import server/store
import ./layout { Corridor, Group }
import ./planner { walking_seconds }
import ./safety { is_still_followed }

// This allows for people who are slower than the walking time.
const margin = 30s

pub data Trail { group: Group, to: Text, dropped_at: Moment, lasts: Duration }

// These are by the junction that they start from. They're kept apart from its sign, since taking
// that down doesn't stop anyone walking.
pub type Trails = store.Table<Text, List<Trail>>

pub fn Trail.new(group: Group, corridor: Corridor, now: Moment) -> Trail {
  lasts = Duration.from_seconds(walking_seconds(corridor)) + margin
  Trail { group, to: corridor.to, dropped_at: now, lasts }
}

// A trail from far in the future isn't followed either, since the clock must have been set back.
pub fn Trail.is_followed(self, now: Moment) -> Bool {
  @dropped_at - @lasts <= now <= @dropped_at + @lasts
}

fn Trail.outlasts(self, other: Trail) -> Bool {
  @group == other.group
    and @to == other.to
    and @dropped_at + @lasts >= other.dropped_at + other.lasts
}

// The places that a group is still walking to from a junction, by arrows that it has dropped.
pub fn followed_exits(trails: Trails, junction: Str, group: Group, now: Moment) -> List<Text> {
  claim every to: Text {
    result.has(to) == is_still_followed(trails, now, group, junction, to)
  }

  trails.read(junction, row => {
    row.filter(trail => trail.group == group and trail.is_followed(now)).map(trail => trail.to)
  }) else []
}

// Earlier trails that this one makes needless are removed, so a sign that keeps changing its mind
// doesn't pile them up.
pub fn add(edit trails: Trails, junction: Str, take trail: Trail) {
  claim trails.row(junction) is some(row) and row.has(trail)
  claim if (old trails).row(junction) is some(old_row) and trails.row(junction) is some(row) {
    every earlier in old_row {
      if earlier.group != trail.group and earlier.is_followed(trail.dropped_at) { row.has(earlier) }
    }
  }

  var kept = trails.get(junction) else []
  kept.retain(earlier => earlier.is_followed(trail.dropped_at) and not trail.outlasts(earlier))
  kept.push(trail)
  trails.put(junction, kept)
}

// Without this, the trails of a junction that has been removed would be kept for good.
pub fn forget_ended(edit trails: Trails, now: Moment) {
  for junction in trails.all().keys() {
    if trails.read(junction, row => row.any(trail => trail.is_followed(now))) == false {
      trails.remove(junction)
    }
  }
}
