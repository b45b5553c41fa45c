// When each sign's last poll arrived. The store undoes a poll that it can't save, as on a full or
// failing disk, so by its record alone a sign that's stuck with its arrows would soon seem to be
// off.

pub type LastArrivals { by_junction: Map<Text, Moment> = Map() }

pub locked port Arrivals = LastArrivals { record, last }

pub fn LastArrivals.new() -> LastArrivals { LastArrivals {} }

pub fn LastArrivals.record(edit self, junction: Str, now: Moment) { @by_junction[junction] = now }

pub fn LastArrivals.last(self, junction: Str) -> Moment? { @by_junction.get(junction) }
