// What a simulated powder really contains. The fields are private, so the code that plans the
// night can only learn about a powder by having it scanned.
import json { Json }

// Counts per second in one step, on an instrument whose brightness is 100.
type Rate = F64 where 0.0 <= it <= 1_000_000.0, "must be 0 to 1000000"
type Spacing = F64 where 0.01 <= it <= 1000.0, "must be 0.01 to 1000"

// A family of crystal planes that are `spacing` ångströms apart, and the height of its peak.
data Line { spacing: Spacing, height: Rate }

pub type Powder { background: Rate, lines: List<Line> = [] }

pub Powder is Json
