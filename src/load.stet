// What a truck says about its load.
import json { Json }

// The most loads that the server tracks. Advice that names this many still fits in one datagram.
pub const max_loads = 500

const id_characters = ascii_set_where(c => c.is_letter() or c.is_digit() or c is '-' | '_' | '.')

// Names one load, as a ticket number does. A truck's next load has another.
pub type LoadId = Text
  where 1 <= it.size <= 32 and it.bytes.all(c => id_characters.has(c)),
    "must be 1 to 32 letters, digits, dots, dashes or underscores"

pub const max_load_kg = 100_000

pub type LoadKg = Int where 1 <= it <= max_load_kg
pub type Degrees = Decimal(1)
pub type Celsius = Degrees where 0 <= it <= 400

pub data Report is Json {
  load: LoadId,
  at: Moment,  // when the truck made this report, which is also what orders its reports
  kg: LoadKg,
  celsius: Celsius,
  arrival: Moment,
  waiting: Bool = false,  // whether the truck is at the paver, whatever `arrival` says
}
