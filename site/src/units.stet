// How measurements are written for people.
import ./limits { Limits }

pub type Meters = Decimal(2)

pub fn meters(centimeters: Int) -> Text { "{Meters.units(centimeters)} m" }

pub fn meters_range(limits: Limits) -> Text { "from {meters(limits.low)} to {meters(limits.high)}" }

// A length along the ground, to the nearest tenth of a meter.
pub fn distance(centimeters: Int) -> Text { "{tenths((centimeters + 5) / 10)} m" }

pub fn tenths(count: Int) -> Text { "{(count / 10).with_commas()}.{count % 10}" }

pub fn bags(count: Int) -> Text {
  if count == 1 { "1 bag" } else { "{count.with_commas()} bags" }
}

expect meters(190) == "1.90 m" and meters(-5) == "-0.05 m"
expect distance(1249) == "12.5 m" and tenths(12_345) == "1,234.5"
