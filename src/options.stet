// The command line. The comments on its types and fields are what --help prints.
import cli
import ./balances { Accuracy }
import ./cycles { CycleCount, Protocol }
import ./steps { Thresholds }

type Amount = F64 where 0.0 <= it <= 1e15, "has to be from 0 to 1e15"
type Volts = F64 where -1e15 <= it <= 1e15, "has to be from -1e15 to 1e15"

// Integrates battery tester logs, and ranks electrolyte recipes by coulombic efficiency.
pub data Options {
  rest_current: Amount = 0.000001,  // amperes, either way, up to which a cell is resting
  formats: cli.File?,  // describes testers' own exports, so that they can be read as they are
  command: Command,
}

pub type Command =
  | steps(log: cli.File, Listing)             // list a log's steps, as CSV
  | cycles(log: cli.File, Cycling)            // list a log's cycles and their losses, as CSV
  | rank(folder: cli.File, Cycling, Ranking)  // rank the recipes in FOLDER/RECIPE/CELL.csv

pub data Listing {
  max_gap: Amount?,  // seconds between samples, above which they're a gap
}

pub Listing is cli.Cli { max_gap as "--max-gap SECONDS" }

// --max-gap has no default here. One that suited a slow logger would hide a fast one's outages.
pub data Cycling {
  max_gap: Amount,  // seconds between samples, above which they're a gap
  lower: Volts,  // volts at which a discharge ends
  upper: Volts,  // volts at which a charge ends
  margin: Amount = 0.01,  // volts by which a step may miss its cutoff
  taper: Amount?,  // amperes that a charge has to fall to, if it ends with a voltage hold
  discharge_taper: Amount?,  // amperes that a discharge has to fall to, if it ends with a hold
  conditioning: CycleCount = 3,  // complete cycles that come before normal use
}
  where lower + margin < upper - margin,
    "--upper has to be above --lower, by more than twice --margin"

pub Cycling is cli.Cli {
  max_gap as "--max-gap SECONDS",
  lower as "--lower VOLTS",
  upper as "--upper VOLTS",
  margin as "--margin VOLTS",
  taper as "--taper AMPS",
  discharge_taper as "--discharge-taper AMPS"
}

// The tester's accuracy has no default, since a made-up one would decide what's tied.
pub data Ranking {
  gain_error: Amount,    // the most that a current reading is off by, in ppm of the reading
  offset_error: Amount,  // the most that it's off by besides, in amperes
  through: CycleCount?,  // the last cycle to compare (by default, where the shortest test ends)
  exclude: List<Text>,   // a log to leave out, as reports name it, such as a/3.csv
}

pub Ranking is cli.Cli {
  gain_error as "--gain-error PPM",
  offset_error as "--offset-error AMPS",
  exclude as "--exclude NAME"
}

pub Options is cli.Cli {
  rest_current as "--rest-current AMPS", formats as "--formats FILE", command as "COMMAND"
}

pub fn Options.thresholds(self, max_gap: F64?) -> Thresholds {
  Thresholds { rest_current: @rest_current, max_gap: max_gap else F64.infinity() }
}

pub fn Cycling.protocol(self) -> Protocol {
  Protocol {
    lower: @lower,
    upper: @upper,
    margin: @margin,
    taper: @taper,
    discharge_taper: @discharge_taper,
    max_gap: @max_gap,
    conditioning: @conditioning,
  }
}

pub fn Ranking.accuracy(self) -> Accuracy {
  Accuracy { gain: @gain_error / 1e6, offset: @offset_error }
}
