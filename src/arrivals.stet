// When each sign's last poll arrived, whether or not it was then stored. presence.stet says why
// that's needed.

pub type LastArrivals { by_junction: Map<Text, MonotonicTime> }

pub locked port Arrivals = LastArrivals { record, last }

// Any sign that's already up may have polled just before the start.
pub fn LastArrivals.new(junctions: [Text], now: MonotonicTime) -> LastArrivals {
  LastArrivals { by_junction: Map.of(junctions, junction => (copy junction, now)) }
}

pub fn LastArrivals.record(edit self, junction: Str, now: MonotonicTime) {
  @by_junction[junction] = now
}

pub fn LastArrivals.last(self, junction: Str) -> MonotonicTime {
  @by_junction.get(junction) else MonotonicTime.distant_past()
}
