// Watches for stalls, as when the disk hangs, during which polls wait without being seen.
// presence.stet says why that's needed.
import tasks
import server/rules
import ./state { database }

// Each core beats once a second, however idle it is. One that goes longer than this has stalled.
const beat_interval = 1s
const longest_gap = 2s

pub type StallWatch {
  beat_at: Map<Int, MonotonicTime>,  // by core
  stalled_until: MonotonicTime = MonotonicTime.distant_past(),
}

pub locked port Stalls = StallWatch { beat, clear_spell }

pub fn StallWatch.new(core_count: Size, now: MonotonicTime) -> StallWatch {
  StallWatch { beat_at: Map.of_pairs(List.filled_by(core_count, core => (core, now))) }
}

pub fn StallWatch.beat(edit self, core: Int, now: MonotonicTime) {
  if @beat_at.get(core) is some(last) and now - last > longest_gap {
    @stalled_until = max(@stalled_until, now)
  }

  @beat_at[core] = now
}

// A time in which every core is known to have been taking polls. It runs from the end of the last
// stall to the oldest of the cores' last beats.
pub data ClearSpell { since: MonotonicTime, until: MonotonicTime }

pub fn StallWatch.clear_spell(self) -> ClearSpell {
  ClearSpell {
    since: @stalled_until,
    until: @beat_at.values().min() else MonotonicTime.distant_past(),
  }
}

// How long the service has surely gone without a stall. If a beat is overdue, it may be in one.
pub fn ClearSpell.length(self, now: MonotonicTime) -> Duration {
  if now - @until > longest_gap { 0s } else { now - @since }
}

// `Router.background` would beat on one core, or else repeat the store's upkeep on them all.
pub fn while_beating<E: Copy>(core: Int, serve: fn() fails E) {
  _ = tasks.all(
    () => {
      serve()
      tasks.cancel_siblings()
    },
    () => keep_beating(core),
  )
}

// Each beat takes its turn in the store, so that it's held up by whatever would hold up a poll.
fn keep_beating(core: Int) {
  while tasks.sleep(beat_interval) is :woke {
    // A store that fails at once holds up no poll, and `Arrivals` has those that it refuses.
    database.change(rules.no_caller(), (_, _) => {}) catch _ {}
    Stalls.beat(core, Clock.monotonic())
  }
}
