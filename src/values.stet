// The values that callers send. Each one's range is tested as it's read.
import json { Json }
import sql { Row }
import server/owned

// What staff call an agreement, a part or an assembly in a path.
pub type Code = Text
  where 1 <= it.size <= 64 and is_code(it),
    "has to be 1 to 64 letters, digits, '-', '_' or '.', starting with a letter or a digit"

fn is_code(text: Str) -> Bool {
  first = text.get(0) else return false
  (first.is_letter() or first.is_digit())
    and text.bytes.all(byte => byte.is_letter() or byte.is_digit() or byte is '-' | '_' | '.')
}

pub type Name = Text where 1 <= it.char_count() <= 200

// There's one spelling of each, so countries can be compared as text.
pub type Country = Text
  where it.size == 2 and it.bytes.all(byte => byte is 'A'..='Z'),
    "has to be two capital letters, such as JP"

pub type Percent = Decimal(2)
pub type Threshold = Percent where 0 < it <= 100

// A subheading of the Harmonized System, such as 852351 for a memory card.
pub type TariffCode = Text
  where it.size == 6 and it.bytes.all(byte => byte.is_digit()), "has to be 6 digits"

// A chapter, a heading or a subheading.
pub type TariffPrefix = Text
  where it.size is 2 | 4 | 6 and it.bytes.all(byte => byte.is_digit()), "has to be 2, 4 or 6 digits"

// A resistor costs a small fraction of a yen.
pub type Yen = Decimal(4)

// A million pieces at this cost still fit in a Yen.
pub const max_cost: Yen = 100_000_000
pub const max_pieces = 1_000_000

pub type Cost = Yen where 0 < it <= max_cost
pub type OwnValue = Yen where 0 <= it <= max_cost
pub type Quantity = Int where 1 <= it <= max_pieces

// A list's `?after=` and `?limit=`.
pub type Paging = owned.Wanted<100>

// An agreement, a part or an assembly in a list.
pub data Listed { code: Code, name: Name }
pub Listed is Json
pub Listed is Row
