// When each sign may last have tried to poll. The store undoes a poll that it can't save, as on a
// full or failing disk, and forgets them all at a restart. So by its record alone, a sign that's
// still showing its arrows could seem to be off.

pub type LastArrivals { by_junction: Map<Text, MonotonicTime> }

pub locked port Arrivals = LastArrivals { record, last }

// Any sign that's already up may have polled just before the start.
pub fn LastArrivals.new(junctions: [Text], now: MonotonicTime) -> LastArrivals {
  claim every junction: Text {
    result.last(junction) == if junctions.has(junction) { some(now) } else { none }
  }

  LastArrivals { by_junction: Map.of(junctions, junction => (copy junction, now)) }
}

pub fn LastArrivals.record(edit self, junction: Str, now: MonotonicTime) {
  @by_junction[junction] = now
}

pub fn LastArrivals.last(self, junction: Str) -> MonotonicTime? { @by_junction.get(junction) }
