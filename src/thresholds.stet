// The settings that say how close together, and how many, the calls of an outage have to be.
import ./geo { Radius }

pub type Window = Duration where it >= 0s, "can't be negative"
pub type CrowdSize = Int where it >= 2  // One line is never a crowd.
pub type Percent = Decimal(2) where 0 <= it <= 100

pub data Thresholds { radius: geo.Radius, window: Window, min_lines: CrowdSize, share: Percent }

pub const whole = 10_000  // 100%, in the units of a Percent.

// Whether this many lines are at least the share of this many subscribers.
pub fn meets_share(lines: Size, subscribers: Size, share: Percent) -> Bool {
  lines * whole >= subscribers * share.units
}
