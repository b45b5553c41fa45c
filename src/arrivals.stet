// When each sign may last have tried to poll. The store undoes a poll that it can't save, as on a
// full or failing disk, forgets them all at a restart, and sees none while the service is stalled.
// So by its record alone, a sign that's still showing its arrows could seem to be off.
import tasks
import server/rules
import ./state { database }

// Each core beats once a second, however idle it is. One that goes longer than this has stalled.
const beat_interval = 1s
const longest_gap = 2s

pub type LastArrivals {
  by_junction: Map<Text, MonotonicTime>,
  beat_at: Map<Int, MonotonicTime>,  // by core
  stalled_until: MonotonicTime = MonotonicTime.distant_past(),
}

pub locked port Arrivals = LastArrivals { record, beat, last_heard }

// Any sign that's already up may have polled just before the start.
pub fn LastArrivals.new(junctions: [Text], core_count: Size, now: MonotonicTime) -> LastArrivals {
  LastArrivals {
    by_junction: Map.of(junctions, junction => (copy junction, now)),
    beat_at: Map.of_pairs(List.filled_by(core_count, core => (core, now))),
  }
}

pub fn LastArrivals.record(edit self, junction: Str, now: MonotonicTime) {
  @by_junction[junction] = now
}

pub fn LastArrivals.beat(edit self, core: Int, now: MonotonicTime) {
  if @beat_at.get(core) is some(last) and now - last > longest_gap {
    @stalled_until = max(@stalled_until, now)
  }

  @beat_at[core] = now
}

// The latest that a sign may have polled, and when every core was last known to be taking polls.
pub data Heard { at: MonotonicTime, as_of: MonotonicTime }

pub fn LastArrivals.last_heard(self, junction: Str) -> Heard {
  never_heard = MonotonicTime.distant_past()
  Heard {
    at: max(@by_junction.get(junction) else never_heard, @stalled_until),
    as_of: @beat_at.values().min() else never_heard,
  }
}

// How long the sign has surely gone without polling. If a beat is overdue, polls may be waiting.
pub fn Heard.quiet_for(self, now: MonotonicTime) -> Duration {
  if now - @as_of > longest_gap { 0s } else { now - @at }
}

// `Router.background` would beat on one core, or else repeat the store's upkeep on them all.
pub fn while_beating<E: Copy>(core: Int, serve: fn() fails E) {
  _ = tasks.all(
    () => {
      serve()
      tasks.cancel_siblings()
    },
    () => keep_beating(core),
  )
}

// Each beat takes its turn in the store, so that it's held up by whatever would hold up a poll.
fn keep_beating(core: Int) {
  while tasks.sleep(beat_interval) is :woke {
    // A store that fails at once holds up no poll, and `record` keeps those that it refuses.
    database.change(rules.no_caller(), (_, _) => {}) catch _ {}
    Arrivals.beat(core, Clock.monotonic())
  }
}
