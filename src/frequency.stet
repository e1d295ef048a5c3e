// Frequencies and clearances, which are always whole kilohertz.

const max_khz = 3_000_000_000  // Radio ends at 3,000 GHz.

pub type Khz = Int where 1 <= it <= max_khz

// Where a microphone can be. The ends are less than a thousand times apart, so a frequency with the
// wrong unit is always outside.
pub const min_mic_mhz = 25
pub const max_mic_mhz = 7000

pub type MicKhz = Int where min_mic_mhz * 1000 <= it <= max_mic_mhz * 1000

// The frequencies from one end to the other, both included.
pub data Range { low: MicKhz, high: MicKhz } where low <= high

pub fn Range.nearest_to(self, khz: MicKhz) -> MicKhz { khz.clamp(@low, @high) }

type Megahertz = Decimal(3)
type Kilohertz = Decimal(0)

// Reads an amount such as 606.125 MHz or 350 kHz. It never rounds. The unit is required, since a
// plan that's read a thousand times too wide would look clean.
pub fn read(number: Str, unit: Str) -> Khz? {
  match unit.lower_ascii() {
    "mhz" => Khz.of((try Megahertz.read(number)).units)
    "khz" => Khz.of((try Kilohertz.read(number)).units)
    else => none
  }
}

// Writes kilohertz as megahertz, with all three places and no unit.
pub fn as_mhz(khz: Int) -> Text { Megahertz.units(khz).text() }
