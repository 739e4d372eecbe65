// The least and the most that a number may be. A type and the field for it share one of these.
pub data Limits { low: Int, high: Int }

pub fn Limits.has(self, number: Int) -> Bool { @low <= number <= @high }
