// The clearances that hand-written plans use, unless a test is about others.
import ./plan { Clearances }

pub const usual_clearances = Clearances { spacing: 300, pair: 100, triple: 50 }

// Returns the three lines that give these clearances, each with its line end.
pub fn clearance_lines(clearances: Clearances = usual_clearances) -> Text {
  "clearance spacing {clearances.spacing} kHz\n"
    + "clearance pair {clearances.pair} kHz\n"
    + "clearance triple {clearances.triple} kHz\n"
}
