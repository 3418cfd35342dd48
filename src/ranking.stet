// Picks one of the gap advice's measurements by its rank. There has to be at least one.

pub fn least(values: [F64]) -> F64 { values.min_by(value => value) else panic("there's no value") }

pub fn greatest(values: [F64]) -> F64 {
  values.max_by(value => value) else panic("there's no value")
}

// Of two middle values, it's the higher.
pub fn median(values: [F64]) -> F64 { values.sorted_by(value => value)[values.size / 2] }
