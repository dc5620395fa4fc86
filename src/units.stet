// Time and temperature, as the rules count them.

// Minutes since the start of 1970, in UTC. The range holds every Moment.
pub type Minute = Int where -10_000_000_000 <= it <= 10_000_000_000

// The minutes from `from` up to, but not including, `until`.
pub data Span { from: Minute, until: Minute }

pub type Degrees = Decimal(2)

// What a home thermometer can really measure, from a freezer to a sauna.
pub type Celsius = Degrees where -100 <= it <= 150

// How long a reading counts, from the start of the minute in which it was taken.
pub type Lifetime = Int where 1 <= it <= 1_440
