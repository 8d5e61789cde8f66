// Whose turn it is. Nothing here reads the store or the clock.
import json { Json }
import time

// The two ways to be sent away from a shift.
pub type Kind = float | stay_home
pub Kind is Json

pub type Reason = Text where it.char_count() <= 200

// It covers the shifts that start from one date through another. With no kind, it covers both.
pub data Exemption { from: time.Date, through: time.Date, kind: Kind?, reason: Reason }

pub fn is_exempt(exemptions: [Exemption], kind: Kind, date: time.Date) -> Bool {
  claim result == any exemption in exemptions {
    exemption.from <= date and not (exemption.through < date) and (exemption.kind else kind) == kind
  }

  exemptions.any(exemption => {
    exemption.from <= date <= exemption.through
      and (exemption.kind is none or exemption.kind == kind)
  })
}
