// The lengths that shops stock, and which of them to order for a bolt.
import json { Json }
import ./length { Length, Measure, Unit, inch, micron, millimeter }
import ./reading { Tool, stated_error, tool_error }
import ./thread { Family }

// How long a bolt was found to be.
pub data BoltLength { tool: Tool, measure: Measure }
pub BoltLength is Json

pub type Supply =
  | stock(Measure)
  | cut(stock: Measure, to: Measure)
  // It's longer than any that's stocked.
  | special(Measure)

// The length to ask for in the shop.
pub fn Supply.ordered(self) -> Measure {
  match self {
    :stock(length) | :cut(length, _) | :special(length) => length
  }
}

// BA threads are defined in millimeters, but their bolts are sold by the inch.
pub table stock_unit(family: Family) -> Unit {
  :metric_coarse or :metric_fine or :metric_rare => :millimeters
  else => :inches
}

const millimeter_stock: List<Length> = [
  3, 4, 5, 6, 8, 10, 12, 14, 16, 18, 20, 25, 30, 35, 40, 45, 50, 55, 60, 65, 70, 75, 80, 90, 100,
  110, 120, 130, 140, 150, 160, 170, 180, 190, 200,
].map(millimeters => millimeters * millimeter)

const inch_stock: List<Length> = [
  2, 3, 4, 5, 6, 7, 8, 10, 12, 14, 16, 20, 24, 28, 32, 36, 40, 44, 48, 52, 56, 60, 64, 72, 80, 88,
  96, 104, 112, 120, 128,
].map(sixteenths => sixteenths * inch / 16)

fn stock_lengths(unit: Unit) -> [Length] {
  claim every length: Length { result.has(length) == is_stocked(length, unit) }

  if unit == :millimeters { millimeter_stock } else { inch_stock }
}

fn BoltLength.distance(self, stock: Length) -> Int { (stock - @measure.length).abs() }

// The 2% is multiplied out, so that nothing is rounded.
fn BoltLength.is_matched_by(self, stock: Length) -> Bool {
  50 * (@distance(stock) - tool_error(@tool, @measure.unit) - 500 * micron) <= stock
}

pub fn BoltLength.supply(self, unit: Unit) -> Supply {
  claim @calls_for(result, unit)

  // Nobody fits, uncut, a stock length that doesn't match theirs, or is told to cut a bolt longer.
  claim match result {
    :stock(stock) => @is_near(stock.length)
    :cut(stock, to) => to == @measure and to.length < stock.length
    :special(length) => length == @measure and not is_stocked(length.length, unit)
  }

  lengths = stock_lengths(unit)
  matches = lengths.filter(length => @is_matched_by(length))
  if matches.min_by(length => (@distance(length), length)) is some(length) {
    return :stock(Measure { length, unit })
  }

  length = lengths.filter(it => it > @measure.length).min() else return :special(@measure)
  :cut(Measure { length, unit }, @measure)
}

// The claims use README.md's rule for stock lengths, written out again so that a slip in the code's
// figures can't pass. A millimeter is 10,000,000 units, and a sixteenth of an inch is 15,875,000.
pub spec fn BoltLength.calls_for(self, supply: Supply, unit: Unit) -> Bool {
  read = @measure.length
  has_match = any other: Length { is_stocked(other, unit) and @is_near(other) }

  match supply {
    :stock(stock) => stock.unit == unit
      and is_stocked(stock.length, unit)
      and @is_near(stock.length)
      and every other: Length {
        if is_stocked(other, unit) and @is_near(other) {
          (gap, other_gap) = ((stock.length - read).abs(), (other - read).abs())
          gap < other_gap or (gap == other_gap and stock.length <= other)
        }
      }
    :cut(stock, to) => not has_match
      and to == @measure
      and stock.unit == unit
      and is_stocked(stock.length, unit)
      and read < stock.length
      and every other: Length {
        if is_stocked(other, unit) { not (read < other < stock.length) }
      }
    :special(length) => not has_match and length == @measure and every other: Length {
      if is_stocked(other, unit) { other < read }
    }
  }
}

pub spec fn BoltLength.is_near(self, stock: Int) -> Bool {
  allowance = stated_error(@tool, @measure.unit) + 5_000_000
  100 * (stock - @measure.length).abs() <= 100 * allowance + 2 * stock
}

spec fn is_stocked(length: Int, unit: Unit) -> Bool {
  if unit == :millimeters {
    n = length / 10_000_000
    length % 10_000_000 == 0
      and (3 <= n <= 6
        or (6 < n <= 20 and n % 2 == 0)
        or (20 < n <= 80 and n % 5 == 0)
        or (80 < n <= 200 and n % 10 == 0))
  } else {
    n = length / 15_875_000
    length % 15_875_000 == 0
      and (2 <= n <= 8
        or (8 < n <= 16 and n % 2 == 0)
        or (16 < n <= 64 and n % 4 == 0)
        or (64 < n <= 128 and n % 8 == 0))
  }
}
