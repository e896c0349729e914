// Units of measurement, by the abbreviations that estimators use.
import json { Json }
import sql { Row }
import ./task { Dimension }

pub type Quantity = Decimal(2)
pub type Measured = Quantity where it > 0

// `size` is in the smallest unit of the same dimension, so that converting never rounds. A square
// (sq) is a roofer's 100 square feet, and a lump sum (ls) has no measurement at all.
pub table Unit | dimension: Dimension? | size: u8 {
  sf           | :area                 | 1
  sy           | :area                 | 9
  sq           | :area                 | 100
  lf           | :length               | 1
  cf           | :volume               | 1
  cy           | :volume               | 27
  ea           | :count                | 1
  hr           | :time                 | 1
  day          | :time                 | 24
  ls           | none                  | 1
}

// The sizes again, from how each unit is defined, with a yard of 3 feet.
claim every unit: Unit {
  match unit {
    :sf => unit.dimension == some(:area) and unit.size == 1
    :sy => unit.dimension == some(:area) and unit.size == 3 * 3
    :sq => unit.dimension == some(:area) and unit.size == 10 * 10
    :lf => unit.dimension == some(:length) and unit.size == 1
    :cf => unit.dimension == some(:volume) and unit.size == 1
    :cy => unit.dimension == some(:volume) and unit.size == 3 * 3 * 3
    :ea => unit.dimension == some(:count) and unit.size == 1
    :hr => unit.dimension == some(:time) and unit.size == 1
    :day => unit.dimension == some(:time) and unit.size == 24
    :ls => unit.dimension is none
  }
}

pub Unit is Json
pub Unit is Row

pub fn Unit.can_measure(self, dimension: Dimension) -> Bool {
  claim result == (self is :ls or @dimension == base_unit(dimension).dimension)

  @dimension is none or @dimension == some(dimension)
}

// The unit that the two sides' quantities are compared in.
pub table base_unit(dimension: Dimension) -> Unit {
  :area   => :sf
  :length => :lf
  :volume => :cf
  :count  => :ea
  :time   => :hr
}

claim every dimension: Dimension {
  base_unit(dimension).dimension == some(dimension) and base_unit(dimension).size == 1
}
