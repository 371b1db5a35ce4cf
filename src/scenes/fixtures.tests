// The logs and studies that the tests of several subjects share.
import ../bench
import ./harness { TestFile, in_study }

pub const one_cycle = """
  time_s,current_a,voltage_v
  0,0,3
  36,0,3
  36,1,3
  108,1,4
  108,-1,4
  144,-1,3
  144,0,3.25
  180,0,3.25
  """

pub fn log_of(runs: [bench.Run]) -> Text { bench.log_of(runs, max_gap: 600.0) }

// A cell that loses this many coulombs of 500 in a normal cycle. Its third cycle is cut short.
// Blank lines keep the logs of cells that are alike from being copies.
pub fn cell_losing(loss: F64, blank_lines: Size = 0) -> Text {
  normal = bench.run(500.0, 500.0 - loss)
  log_of([bench.run(500.0, 400.0), normal, bench.cut_short(100.0, 300.0), normal, normal])
    + "\n".repeat(blank_lines)
}

pub fn bench_study() -> List<TestFile> {
  [
    in_study("additive/1.csv", cell_losing(0.5)),
    in_study("additive/2.CSV", cell_losing(0.5, blank_lines: 1)),
    in_study("base/1.csv", cell_losing(1.0)),
    in_study("base/2.csv", cell_losing(1.0, blank_lines: 1)),
    in_study("base/3.txt", cell_losing(1.0)),
    in_study("base/._1.csv", "not a log"),
    in_study("stray.csv", cell_losing(1.0)),
  ]
}

pub const rank_bench = "rank study --max-gap 600 --lower 3 --upper 4 --conditioning 1"

// A log with a cycle for each of `discharges`, which is how many seconds its discharge lasts. Each
// but the first lasts `extra` longer. `rows_of` is given the cycle's number and those seconds, and
// returns its rows with spaces between them, timed from the cycle's start.
pub fn cycled_log(
  name: Str,
  discharges: [F64],
  extra: F64,
  rows_of: fn(Int, F64) -> Text,
) -> TestFile {
  var contents = "time_s,current_a,voltage_v\n", time = 0.0
  for at, seconds in discharges {
    start = time
    for row in rows_of(at + 1, if at > 0 { seconds + extra } else { seconds }).words() {
      (offset, some(reading)) = row.cut(',') else panic("a row has commas")
      time = ((start + (offset.to_float() else panic("a row has a time"))) * 1e3).round() / 1e3
      contents.add("{time},{reading}\n")
    }
  }

  in_study(name, "{contents}{time},0,3\n")
}

pub const steady_charge = "0,0.36,3 500,0.36,3.7 1000,0.36,4.2"

pub fn steady_discharge(start: F64, seconds: F64) -> Text {
  "{start},-0.36,4.2 {start + 500.0},-0.36,3.6 {start + seconds},-0.36,3"
}

pub fn steady_cycle(seconds: F64) -> Text { "{steady_charge} {steady_discharge(1000.0, seconds)}" }

// Each discharge follows a charge of 1,000 s. An outage loses the sample in the middle of that
// cycle's charge.
pub fn steady_log(name: Str, discharges: [F64], extra: F64 = 0.0, outages: [Int] = []) -> TestFile {
  cycled_log(name, discharges, extra, (number, seconds) => {
    rows = steady_cycle(seconds)
    if outages.has(number) { rows.replace(" 500,0.36,3.7", "") } else { rows }
  })
}

pub const discharge_seconds = [900.0, 980.0, 990.0, 994.0, 996.0, 997.0]

pub const milliamp_tester = """
  [bench]
  time = t
  time_unit = s
  current = I/mA
  current_unit = mA
  voltage = U
  voltage_unit = V
  separator = tab
  extension = txt

  """

// A steady log, as that tester exports it.
pub fn steady_export(name: Str, discharges: [F64]) -> TestFile {
  log = steady_log(name, discharges).contents.replace("time_s,current_a,voltage_v", "t,I/mA,U")
  in_study(name, log.replace("0.36,", "360,").replace(",", "\t"))
}

pub fn two_pairs() -> List<TestFile> {
  [
    steady_log("a/1.csv", [900.0, 999.0, 999.0]),
    steady_log("a/2.csv", [902.0, 999.0, 998.9]),
    steady_log("b/1.csv", [890.0, 997.0, 997.0]),
    steady_log("b/2.csv", [894.0, 997.0, 996.9]),
  ]
}

pub const rank_steady = "rank study --lower 3 --upper 4.2 --max-gap 600 --conditioning 1"
  + " --gain-error 10 --offset-error 0"

// A recipe of two cells. In each of the second's cycles, `rows_of` is given 0.01 s less.
pub fn near_twins(recipe: Str, seconds: [F64], rows_of: fn(Int, F64) -> Text) -> List<TestFile> {
  [
    cycled_log("{recipe}/1.csv", seconds, 0.0, rows_of),
    cycled_log("{recipe}/2.csv", seconds.map(own => own - 0.01), 0.0, rows_of),
  ]
}

pub fn minute_of_rest(start: F64) -> Text { "{start},0,3.1 {start + 60.0},0,3.1" }

// A charge of 500 C at 1 A, and then this discharge, which ends at `end`. A rest follows each.
pub fn rested_cycle(discharge: Str, end: F64) -> Text {
  "0,1,3.1 500,1,4.2 {minute_of_rest(500.0)} 560,-1,4.1 {discharge} {minute_of_rest(end)}"
}

pub fn fast_cycle(seconds: F64, end_volts: F64 = 3.0) -> Text {
  rested_cycle("{560.0 + seconds},-1,{end_volts}", 560.0 + seconds)
}
