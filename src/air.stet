// The air that a fan moves.

// In kg/m³.
pub const standard_density = 1.2

// In °C.
pub const coldest = -60.0
pub const hottest = 600.0

pub type Celsius = F64 where coldest <= it <= hottest, "must be from -60 to 600"

// In meters.
pub type Altitude = F64 where -500.0 <= it <= 5000.0, "must be from -500 to 5,000"

pub data Air { celsius: Celsius, altitude: Altitude }

pub const standard_air = Air { celsius: 20.0, altitude: 0.0 }

// Returns how many times as dense as standard air this is.
pub fn Air.relative_density(self) -> F64 {
  293.15 / (273.15 + @celsius) * (1.0 - 0.000_022_557_7 * @altitude).pow(5.25588)
}

pub fn Air.density(self) -> F64 { standard_density * @relative_density() }

// This is exact, so that no result in standard air is moved by rounding.
expect standard_air.relative_density() == 1.0

test "the density is the ideal gas's, at the standard atmosphere's pressure" {
  // These pressures are from the published table.
  (altitude, pascals) = each((-500.0, 107_478.0), (0.0, 101_325.0), (5000.0, 54_020.0))
  celsius = each(-60.0, 20.0, 600.0)
  expected = 1.2 * pascals / 101_325.0 * 293.15 / (273.15 + celsius)
  expect Air { celsius, altitude }.density().is_near(expected, 2e-5)
}
