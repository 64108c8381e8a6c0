// Units of measure, and exact amounts that can be compared across them.
import json { Json }

pub type Dimension = count | length | area | volume | mass

// `size` counts a base that divides every unit of the dimension exactly: a tenth of a millimeter,
// its square, its cube, or ten micrograms. splitter/normalize.py converts by its own table, so that
// the search and the check of its answer can't share a slip.
pub table Unit | dimension: Dimension | size: Int {
  each         | :count               | 1
  mm           | :length              | 10
  cm           | :length              | 100
  m            | :length              | 10_000
  inch         | :length              | 254
  ft           | :length              | 3_048
  yd           | :length              | 9_144
  m2           | :area                | 100_000_000
  ft2          | :area                | 9_290_304
  yd2          | :area                | 83_612_736
  ml           | :volume              | 1_000_000
  l            | :volume              | 1_000_000_000
  us_gal       | :volume              | 3_785_411_784
  m3           | :volume              | 1_000_000_000_000
  ft3          | :volume              | 28_316_846_592
  yd3          | :volume              | 764_554_857_984
  g            | :mass                | 100_000
  kg           | :mass                | 100_000_000
  tonne        | :mass                | 100_000_000_000
  lb           | :mass                | 45_359_237
  us_ton       | :mass                | 90_718_474_000
}

pub Unit is Json

pub type Measure = Decimal(6)
pub type Quantity = Measure where 0 < it <= 100_000_000

// An amount in parts of a dimension's base. There are enough parts that any Quantity, increased by
// a percentage with two decimal places, is a whole number of them.
pub type Amount = i128

pub type Hundredths = Decimal(2)
pub type Percent = Hundredths where 0 <= it <= 1000

const whole = 10_000  // This is 100%, in hundredths of a percent.

// A quantity as an Amount, for claims.
pub spec fn Unit.parts(self, quantity: Measure) -> Int { quantity.units * @size * 10_000 }

pub spec fn plus_percent(amount: Int, extra: Percent) -> Int {
  amount + amount * extra.units / 10_000
}

pub fn Unit.amount(self, quantity: Quantity, extra: Percent = 0) -> Amount {
  claim result == plus_percent(@parts(quantity), extra)

  // None of the extra is lost to rounding.
  claim (result - @parts(quantity)) * 10_000 == @parts(quantity) * extra.units

  i128(quantity.units) * @size * (whole + extra.units)
}

// Writes an amount in this unit, to at most six decimal places.
pub fn Unit.show(self, amount: Amount, rounding: Round) -> Text {
  require amount >= 0

  millionths = amount.div_round(@size * whole, rounding) else panic("no unit's size is zero")
  number = "{millionths / 1_000_000}.{Int(millionths % 1_000_000).zero_pad(6)}"
  "{number.without_trailing_zeros().with_commas()} {@name}"
}
