// Speeds, as a coach enters them.

pub type Knots = Decimal(1)

pub const meters_a_second_per_knot = 1852.0 / 3600.0

pub fn to_float(knots: Knots) -> F64 { F64(knots.units) / 10.0 }

expect to_float(3.5) == 3.5
