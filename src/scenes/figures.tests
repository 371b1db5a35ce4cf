// A report's figures: their uncertainty, efficiencies over 100%, and the conditioning loss.
import server/scenarios { run_command, write_file }
import ../bench
import ./fixtures {
  bench_study, cycled_log, discharge_seconds, fast_cycle, log_of, minute_of_rest, near_twins,
  rank_steady, rested_cycle, steady_charge, steady_discharge, steady_log,
}
import ./harness { TestFile, expect_ranking, expect_result, in_study, printed, refused, with_files }

test "an offset error ties a chain of recipes, though its ends can be told apart" with scenarios {
  study = [
    steady_log("a/1.csv", [900.0, 999.0, 999.0]),
    steady_log("a/2.csv", [902.0, 999.0, 998.9]),
    steady_log("b/1.csv", [890.0, 998.0, 998.0]),
    steady_log("b/2.csv", [894.0, 998.0, 997.9]),
    steady_log("c/1.csv", [880.0, 997.0, 997.0]),
    steady_log("c/2.csv", [886.0, 997.0, 996.9]),
    steady_log("d/1.csv", [870.0, 990.0, 990.0]),
    steady_log("d/2.csv", [872.0, 990.0, 989.9]),
  ]

  expected = """
    Normal cycles, up to cycle 3, the last complete one of a/1.csv
    rank  recipe  cells  cycles  efficiency %  loss ppm  ± ppm  scatter  tester
    1=    a           2       4       99.8975    1025.0  615.3    317.7   297.6
    1=    b           2       4       99.7975    2025.0  615.1    317.7   297.5
    1=    c           2       4       99.6975    3025.0  615.0    317.7   297.3
    2     d           2       4       98.9975   10025.0  613.9    317.7   296.3

    Tied at rank 1: a, b, c
      Taken as a pair, a does beat c

    Capacity in those cycles
    recipe  mean mAh  fade %/cycle  ± %/cycle
    a       99.89750        0.0050     0.0636
    b       99.79750        0.0050     0.0637
    c       99.69750        0.0050     0.0637
    d       98.99750        0.0051     0.0642

    Conditioning cycles, which aren't ranked
    recipe  first efficiency %  lost mAh
    a                    90.10   9.90000
    b                    89.20  10.80000
    c                    88.30  11.70000
    d                    87.10  12.90000

    """
  command = rank_steady.replace("--offset-error 0", "--offset-error 5e-5")
  expect_result(study, command, printed(expected))
}

// The charge drops to a fifth of its rate at 240 s.
fn slowed_cycle(seconds: F64, logs_both_sides: Bool) -> Text {
  far_side = if logs_both_sides { "240,0.18,3.7" } else { "" }
  charge = "0,0.9,3 240,0.9,3.7 {far_side} 300,0.18,3.7 540,0.18,4 1040,0.18,4.2"
  "{charge} {steady_discharge(1040.0, seconds)}"
}

test "a change of rate between two samples doesn't part recipes that are alike" with scenarios {
  study = [
    cycled_log("a/1.csv", discharge_seconds[..4], 0.0, (_, seconds) => slowed_cycle(seconds, true)),
    cycled_log("a/2.csv", discharge_seconds[..4], 0.1, (_, seconds) => slowed_cycle(seconds, true)),
    cycled_log(
      "b/1.csv",
      discharge_seconds[..4],
      0.0,
      (_, seconds) => slowed_cycle(seconds, false),
    ),
    cycled_log(
      "b/2.csv",
      discharge_seconds[..4],
      0.1,
      (_, seconds) => slowed_cycle(seconds, false),
    ),
  ]

  expected = """
    Normal cycles, up to cycle 4, the last complete one of a/1.csv
    rank  recipe  cells  cycles  efficiency %  loss ppm    ± ppm  scatter   tester
    1=    a           2       6       98.8050   11950.0    655.2    635.3     19.9
    1=    b           2       6       93.2123   67877.4  57222.4    599.3  56623.1

    Tied at rank 1: a, b

    Capacity in those cycles
    recipe  mean mAh  fade %/cycle  ± %/cycle
    a       98.80500       -0.7142     0.0005
    b       98.80500       -0.7142     0.0005

    Conditioning cycles, which aren't ranked
    recipe  first efficiency %  lost mAh
    a                    90.00  10.00000
    b                    84.91  16.00000

    """
  expect_ranking(study, "--conditioning 1", expected)
}

fn charge_eased_by_a_quarter(_number: Int, seconds: F64) -> Text {
  "0,0.5,3 280,0.5,3.7 360,0.375,3.8 860,0.375,4.2 {steady_discharge(860.0, seconds)}"
}

// The discharge moves as much as a steady one of that many seconds.
fn discharge_doubled(_number: Int, seconds: F64) -> Text {
  end = 1252.5 + 0.72 * seconds
  "{steady_charge} 1000,-0.25,4.2 1500,-0.25,3.6 1510,-0.5,3.6 {end},-0.5,3"
}

test "a change of rate widens the tester's limit only if it's over a quarter" with scenarios {
  study = [
    cycled_log("a/1.csv", discharge_seconds[..4], 0.0, charge_eased_by_a_quarter),
    cycled_log("a/2.csv", discharge_seconds[..4], 0.1, charge_eased_by_a_quarter),
    cycled_log("b/1.csv", discharge_seconds[..4], 0.0, discharge_doubled),
    cycled_log("b/2.csv", discharge_seconds[..4], 0.1, discharge_doubled),
  ]

  expected = """
    Normal cycles, up to cycle 4, the last complete one of a/1.csv
    rank  recipe  cells  cycles  efficiency %  loss ppm   ± ppm  scatter  tester
    1     b           2       6       98.8050   11950.0  4127.4    635.3  3492.1
    2     a           2       6       98.1236   18764.1   650.7    630.9    19.8

    Every recipe can be told from the others.

    Capacity in those cycles
    recipe  mean mAh  fade %/cycle  ± %/cycle
    b       98.80500       -0.7142     0.3548
    a       98.80500       -0.7142     0.0005

    Conditioning cycles, which aren't ranked
    recipe  first efficiency %  lost mAh
    b                    90.00  10.00000
    a                    89.38  10.69444

    """
  expect_ranking(study, "--conditioning 1", expected)
}

// Each step is sampled at its start and every 10 s, but not at its end. A charge lasts 4 s longer
// than its discharge, and each discharge is 1 s shorter than the last.
fn unended_log(name: Str, first_discharge: Int) -> TestFile {
  var contents = "time_s,current_a,voltage_v\n", start = 0
  for age in 0..5 {
    discharge = first_discharge - age
    for (seconds, reading) in [
      (discharge + 4, "1,4.2"),
      (60, "0,4.1"),
      (discharge, "-1,3"),
      (60, "0,3.1"),
    ] {
      for offset in 0..seconds by 10 { contents.add("{start + offset},{reading}\n") }
      start += seconds
    }
  }

  in_study(name, contents)
}

test "fade's ± allows for discharges whose ends weren't logged" with scenarios {
  study = [
    unended_log("a/1.csv", 3609),
    unended_log("a/2.csv", 3629),
    unended_log("b/1.csv", 3603),
    unended_log("b/2.csv", 3623),
  ]

  expected = """
    Normal cycles, up to cycle 5, the last complete one of a/1.csv
    rank  recipe  cells  cycles  efficiency %  loss ppm   ± ppm  scatter  tester
    1=    a           2       8       99.8621    1379.3  5171.8     48.3  5123.5
    1=    b           2       8       99.8619    1381.2  4902.8     48.5  4854.3

    Tied at rank 1: a, b

    Capacity in those cycles
    recipe    mean mAh  fade %/cycle  ± %/cycle
    a       1005.55556        0.0000     0.2210
    b       1004.16667        0.1105     0.2249

    Conditioning cycles, which aren't ranked
    recipe  first efficiency %  lost mAh
    a                   100.00   0.00000
    b                   100.28  -2.77778

    """
  expect_ranking(study, "--conditioning 1", expected)
}

// The discharge halves its rate at some moment within 8 s, and is counted as this many coulombs.
fn halved_cycle(_number: Int, coulombs: F64) -> Text {
  end = 968.0 + 2.0 * (coulombs - 406.0)
  rested_cycle("960,-1,3.5 968,-0.5,3.5 {end},-0.5,3", end)
}

test "a change of rate widens fade's ±, and a range that reaches down to 100% is ranked"
    with scenarios {
  a = near_twins("a", [490.0; 4], (_, seconds) => fast_cycle(seconds))
  b = near_twins("b", [501.0; 4], halved_cycle)
  expected = """
    Normal cycles, up to cycle 4, the last complete one of a/1.csv
    rank  recipe  cells  cycles  efficiency %  loss ppm   ± ppm  scatter  tester
    1     b           2       6      100.1990   -1990.0  4155.1    127.1  4028.0
    2     a           2       6       97.9990   20010.0   146.9    127.1    19.8

    Every recipe can be told from the others.

    Capacity in those cycles
    recipe   mean mAh  fade %/cycle  ± %/cycle
    b       139.16528        0.0000     0.3992
    a       136.10972        0.0000     0.0000

    Conditioning cycles, which aren't ranked
    recipe  first efficiency %  lost mAh
    b                   100.20  -0.27639
    a                    98.00   2.77917

    """
  expect_ranking(a + b, "--conditioning 1", expected)
}

// An anode half cell takes in 500 C as it discharges, and gives this many back as it charges.
fn anode_cycle(_number: Int, seconds: F64) -> Text {
  end = 560.0 + seconds
  "0,-1,1.4 500,-1,0.01 {minute_of_rest(500.0)} 560,1,0.1 {end},1,1.5 {minute_of_rest(end)}"
}

const anode_options = "--lower 0.01 --upper 1.5 --max-gap 600 --conditioning 1"
const rank_anodes = "rank study {anode_options} --gain-error 10 --offset-error 0"

test "cells that discharge first stop the ranking, but their cycles are listed" with scenarios {
  study = near_twins("a", [490.0; 5], anode_cycle) + near_twins("b", [499.5; 5], anode_cycle)
  with_files(study, () => {
    expect run_command(rank_anodes)
      == refused(1, "a: is over 100% efficient, so its cells may discharge first")
    expect run_command("cycles study/a/1.csv {anode_options}").stdout.contains("\n2,normal,")
  })
}

// The first charge lasts `first_charge` seconds, and an outage may follow it. The rest last 500.
fn formed_log(name: Str, first_charge: F64, discharge: F64, has_outage: Bool) -> TestFile {
  cycled_log(name, [discharge; 5], 0.0, (number, seconds) => {
    if number > 1 { return fast_cycle(seconds) }
    start = first_charge + if has_outage { 900.0 } else { 60.0 }
    charge = "0,1,3.1 500,1,3.6 {first_charge - 200.0},1,4 {first_charge},1,4.2"
    rest = "{first_charge},0,4.1 {start},0,4.1"
    "{charge} {rest} {start},-1,4.1 {start + seconds},-1,3 {minute_of_rest(start + seconds)}"
  })
}

test "an interrupted first cycle doesn't hide the conditioning loss" with scenarios {
  study = [
    formed_log("a/1.csv", 931.0, 499.0, has_outage: false),
    formed_log("a/2.csv", 931.0, 498.99, has_outage: false),
    formed_log("b/1.csv", 1218.0, 498.0, has_outage: true),
    formed_log("b/2.csv", 1218.0, 497.99, has_outage: true),
    formed_log("c/1.csv", 1037.0, 497.0, has_outage: false),
    formed_log("c/2.csv", 1037.0, 496.99, has_outage: true),
  ]

  expected = """
    Normal cycles, up to cycle 5, the last complete one of a/1.csv
    rank  recipe  cells  cycles  efficiency %  loss ppm  ± ppm  scatter  tester
    1     a           2       6       99.7990    2010.0  147.0    127.1    20.0
    2     b           2       6       99.5990    4010.0  147.0    127.1    20.0
    3     c           2       6       99.3990    6010.0  147.0    127.1    19.9

    Every recipe can be told from the others.

    Capacity in those cycles
    recipe   mean mAh  fade %/cycle  ± %/cycle
    a       138.60972        0.0000     0.0000
    b       138.33194        0.0000     0.0000
    c       138.05417        0.0000     0.0000

    Conditioning cycles, which aren't ranked
    recipe  first efficiency %   lost mAh
    a                    53.60  120.00139
    b                        -          -
    c                    47.93  150.00000

    Left out
    all cells: cycle 2: not normal in every cell compared
    b/1.csv: cycle 1: samples are missing for longer than --max-gap
    b/2.csv: cycle 1: samples are missing for longer than --max-gap
    c/2.csv: cycle 1: samples are missing for longer than --max-gap

    """
  expect_ranking(study, "--conditioning 1", expected)
}

// The smallest charge that counts, and then nearly the largest discharge that a log can hold.
const lopsided = """
  time_s,current_a,voltage_v
  -1e15,1,3
  -9e14,1,4
  -9e14,-1,4
  0,-1,3
  0,1,3
  2e-19,1,4
  2e-19,-1e15,1e15
  5e14,-1e15,3
  5e14,1e-5,3
  500000000000001,1e-5,4
  500000000000001,-1e15,4
  1e15,-1e15,3
  1e15,0,3
  """

test "the most extreme readings and options still give finite figures" with scenarios {
  with_files(bench_study(), () => {
    for at, cell in ["additive/1.csv", "additive/2.CSV", "base/2.csv"] {
      write_file("study/{cell}", log_of(List.filled(3, bench.run(2.0, 1.0))) + "\n".repeat(at))
    }

    write_file("study/base/1.csv", lopsided)
    options =
      "--lower 3 --upper 4 --conditioning 1 --max-gap 1e15 --gain-error 1e15 --offset-error 1e15"
    ranked = run_command("rank study {options}")
    expect ranked.stdout.contains("Tied at rank 1: base, additive\n")
    expect not ranked.stdout.contains("NaN") and not ranked.stdout.lower_ascii().contains("inf")
  })
}
