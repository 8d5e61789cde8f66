// An exemption from turns. Its reason may be medical, so keep this module small: no other can read
// that field.
import time
import server/store
import ../rotation { Kind }

pub type Reason = Text where it.char_count() <= 200

// It covers the shifts that start from one date through another. With no kind, it covers both.
pub type Exemption {
  pub readonly from: time.Date,
  pub readonly through: time.Date,
  pub readonly kind: Kind?,
  reason: Reason,
}

pub Exemption is store.Row
pub Exemption is Equal

pub fn Exemption.new(
  from: time.Date,
  through: time.Date,
  kind: Kind?,
  reason: Reason,
) -> Exemption {
  claim result.from == from and result.through == through and result.kind == kind

  Exemption { from, through, kind, reason }
}

// main.stet says who may call this.
pub fn Exemption.reveal_reason(self) -> Text { @reason }
