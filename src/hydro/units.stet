// The quantities that the hydrology works with. They're exact decimals, so an answer never depends
// on the order of a sum.

// A length, to the millimeter.
pub type Meters = Decimal(3)

// What a logger, a ruler or a curve may give as a height. The range leaves out the -999 and -9999
// that loggers write when they have no reading.
pub type Height = Meters where -100 <= it <= 100

// Seconds since 1970 in UTC, from the start of 1900 to the end of 2199.
pub const first_instant = -2_208_988_800
pub const last_instant = 7_258_118_399
pub type Instant = Int where first_instant <= it <= last_instant

// A height as a logger or a ruler gave it.
pub data Reading { at: Instant, height: Height }

// What has to be added to a logger's height to match the ruler.
pub type Offset = Meters where -200 <= it <= 200

// A logger's height plus a correction, which is a ruler's height less a logger's.
pub type CorrectedHeight = Meters where -300 <= it <= 300

// Cubic meters per second, to the milliliter.
pub type Cumecs = Decimal(6)

// The limit is only reached by extending the steepest possible curve to the greatest height.
pub type Flow = Cumecs where 0 <= it <= 5_000_000_000

pub type CubicMeters = Decimal(1)
pub type Percent = Int where 1 <= it <= 100
