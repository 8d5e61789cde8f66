// A shift's roster, offers and swaps, as they're stored.
part of state

// The ids of those who are to work a shift.
pub type Roster = List<Text>
  where it.size <= 200 and Set.of(it).size == it.size, "must name up to 200 people, once each"

pub data Offer { nurse: Text, kind: Kind }

// `to` works the shift in place of `from`.
pub data Swap { from: Text, to: Text, recorded_by: Text, recorded_at: Moment }

pub data Shift { roster: Roster = [], offers: List<Offer> = [], swaps: List<Swap> = [] }

// An offer ends when its nurse is taken off the roster.
pub fn Shift.set_roster(edit self, take roster: Roster) {
  @offers.retain(offer => roster.has(offer.nurse))
  @roster = roster
}
