// The reading at which a well becomes reactive.
import ./reading { Reading }
import ./wells { WellSet }

// What a plan says of a tray's cutoff: a number, plus the mean reading of any controls in `above`.
pub data CutoffRule { number: Reading, above: WellSet }
