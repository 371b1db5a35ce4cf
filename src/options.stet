// The command line. The comments on its types and fields are what --help prints.
import cli
import ./steps { Thresholds }

type Amount = F64 where 0.0 <= it <= 1e15, "has to be from 0 to 1e15"

// Integrates battery tester logs, and ranks electrolyte recipes by coulombic efficiency.
pub data Options {
  rest_current: Amount = 0.000001,  // amperes, either way, up to which a cell is resting
  max_gap: Amount = 600.0,          // seconds between samples, above which they're a gap
  command: Command,
}

pub type Command =
  | steps(log: cli.File)  // list a log's steps, as CSV

pub Options is cli.Cli {
  rest_current as "--rest-current AMPS", max_gap as "--max-gap SECONDS", command as "COMMAND"
}

pub fn Options.thresholds(self) -> Thresholds {
  Thresholds { rest_current: @rest_current, max_gap: @max_gap }
}
