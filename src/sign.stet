// What the service knows about one sign.
import server/store
import ./layout { Arrow, Group, Layout }
import ./safety { follows_confirmation, is_pending_version, is_silent, shows_only_suitable }

// A sign is silent once it has gone this long without polling, or without confirming.
pub const patience = 30s

// A group that has no entry is shown no arrow.
pub type Arrows = Map<Group, Arrow>

pub data Pending { arrows: Arrows, sent_at: Moment }

// A sign's last poll. The date may be set between two of them, so the steady clock times how long
// its pending arrows have gone unconfirmed.
pub data Poll { at: Moment, steady_at: MonotonicTime, unconfirmed_for: Duration }

// The sign may be showing either `confirmed` or `pending`. So pending arrows are never withdrawn or
// replaced: the sign would then have three things that it might show.
pub type Sign {
  pub readonly confirmed: Arrows = Map(),
  pub readonly confirmed_version: Int = 0,
  pub readonly pending: Pending? = none,
}

pub Sign is store.Row
pub Sign is Equal

// Each sign is kept under the name of its junction.
pub type Signs = store.Table<Text, Sign>

pub fn Sign.blank() -> Sign { Sign {} }

// The arrows that the sign was last told to show.
pub fn Sign.latest(self) -> read Arrows {
  if @pending is some(pending) { pending.arrows } else { @confirmed }
}

pub fn Sign.latest_version(self) -> Int {
  if @pending is none { @confirmed_version } else { @confirmed_version + 1 }
}

// The two things that a group may be seeing, which are often the same.
pub fn Sign.possible_arrows(self, group: Group) -> [Arrow?; 2] {
  [@confirmed.get(group), @latest().get(group)]
}

pub fn Sign.may_point_at(self, place: Str, group: Group) -> Bool {
  (@confirmed.get(group) is some(confirmed) and confirmed.to == place)
    or (@pending is not none and @latest().get(group) is some(latest) and latest.to == place)
}

// Whether all that the sign may be showing would be right at this junction of a layout.
pub fn Sign.fits(self, layout: Layout, junction: Str) -> Bool {
  claim if result { shows_only_suitable(layout, junction, self) }
  claim if result { layout.junctions.has(junction) }

  if not layout.junctions.has(junction) { return false }
  for group in Group.all {
    for possible in @possible_arrows(group) {
      arrow = possible else continue
      corridor = layout.corridor_for(junction, arrow) else return false
      if not layout.suits(corridor, group) { return false }
    }
  }

  true
}

pub fn Sign.send(edit self, take arrows: Arrows, now: Moment) {
  require @pending is none

  @pending = Pending { arrows, sent_at: now }
}

// Returns false if the sign shouldn't be showing that version. A repeat of the last confirmation
// changes nothing, since it may have been held up while the sign moved on to the pending arrows.
pub fn Sign.confirm(edit self, version: Int) -> Bool {
  claim result == (version == old @confirmed_version or is_pending_version(old self, version))
  claim follows_confirmation(old self, version, self)

  if version == @confirmed_version { return true }
  if version != @latest_version() { return false }
  self = Sign { confirmed: @latest(), confirmed_version: version }
  true
}

// What to store for a poll that finds the sign as it is. After a restart there's no last one, so
// only the date can say how old its pending arrows are.
pub fn Sign.next_poll(self, last: Poll?, now: Moment, steady: MonotonicTime) -> Poll {
  claim result.at == now and result.steady_at == steady
  claim if @pending is none { result.unconfirmed_for == 0s }
  claim if @pending is some(pending) and last is none and pending.sent_at <= now {
    result.unconfirmed_for == now - pending.sent_at
  }

  // Whatever is done to the date, the sign neither gains time nor loses it.
  claim if @pending is not none and last is some(earlier) {
    result.unconfirmed_for == earlier.unconfirmed_for + (steady - earlier.steady_at)
  }

  unconfirmed_for = match (@pending, last) {
    (none, _) => 0s
    (some(_), some(earlier)) => earlier.unconfirmed_for + (steady - earlier.steady_at)
    (some(pending), none) => max(now - pending.sent_at, 0s)
  }

  Poll { at: now, steady_at: steady, unconfirmed_for }
}

// A sign that polls but never confirms is as stuck as one that has gone quiet.
pub fn Sign.is_responding(self, last: Poll?, now: Moment) -> Bool {
  claim result == not is_silent(self, last, now)

  poll = last else return false
  is_recent(poll.at, now)
    and (@pending is none or poll.unconfirmed_for + (now - poll.at) <= patience)
}

// A time that's far in the future isn't recent either, since the clock must have been set back.
pub fn is_recent(at: Moment, now: Moment) -> Bool { at - patience <= now <= at + patience }
