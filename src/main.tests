// These tests run the real main on a simulated machine.
import file_details
import io
import system
import server/scenarios { run_command, start_command, write_file }
import ./bench
import ./scenes/fixtures {
  bench_study, cell_losing, cycled_log, discharge_seconds, fast_cycle, log_of, minute_of_rest,
  near_twins, one_cycle, rank_bench, rested_cycle, steady_charge, steady_discharge, steady_log,
}
import ./scenes/harness {
  TestFile, expect_ranking, expect_result, file, in_study, printed, refused, with_files,
}

test "steps lists a log's steps" with scenarios {
  expected = """
    step,kind,start_s,end_s,intervals,charge_mah,energy_mwh,end_a,end_v
    1,rest,0,36,1,0,0,0,3
    2,charge,36,108,2,20,70,1,4
    3,discharge,108,144,2,-10,-35,-1,3
    4,rest,144,180,2,0,0,0,3.25

    """
  with_files([file("cell.csv", one_cycle)], () => {
    expect run_command("steps cell.csv") == printed(expected)
    expect run_command("steps cell.csv --max-gap 60").stdout.contains("3,gap,36,108,1,0,0,1,4\n")
    expect run_command("steps cell.csv --rest-current 1").stdout.lines().size == 2
  })
}

test "cycles lists each cycle, and gives no efficiency for an interrupted one" with scenarios {
  expected = """
    cycle,status,interruption,start_s,in_mah,out_mah,in_mwh,out_mwh,loss_mah,efficiency
    1,conditioning,,36,20,10,70,35,10,0.5
    2,normal,,180,40,30,140,105,10,0.75
    3,interrupted,unfinished,432,10,0,32.5,0,,

    """
  with_files([], () => {
    write_file("three.csv", "{one_cycle}\n180,1,3\n324,1,4\n324,-1,4\n432,-1,3\n432,1,3\n468,1,3.5")
    command = "cycles three.csv --max-gap 600 --lower 3 --upper 4 --conditioning 1"
    expect run_command(command) == printed(expected)
    expect run_command("{command} --taper 0.5").stdout.contains("2,interrupted,charge_cutoff,")
  })
}

test "a wait of exactly --max-gap isn't a gap, and a miss of exactly --margin is allowed"
    with scenarios {
  header = "time_s,current_a,voltage_v\n"
  with_files([], () => {
    write_file("gap.csv", "{header}6.1,1,3\n16.1,1,4.2\n16.1,-1,4.2\n25,-1,2.8\n25,0,3\n")
    write_file("margin.csv", "{header}0,1,3\n10,1,4.2\n10,-1,4.2\n19,-1,2.81\n19,0,3\n")
    listed = run_command("cycles {each("gap", "margin")}.csv --max-gap 10 --lower 2.8 --upper 4.2")
    expect listed.stdout.contains("\n1,conditioning,")
  })
}

test "a protocol that makes no sense is refused" with scenarios {
  with_files([file("cell.csv", one_cycle)], () => {
    expect run_command("cycles cell.csv --max-gap 600 --lower 3 --upper 4").exit_code == 0
    expect run_command("cycles cell.csv --lower 3 --upper 4").exit_code == 2
    for options in [
      "--lower 3",
      "--lower 4 --upper 3",
      "--lower 3 --upper 4 --margin 0.5",
      "--lower 3 --upper 4 --conditioning 0",
      "--lower 3 --upper 4 --discharge-taper=-0.1",
      "--lower 3 --upper 4 --discharge-taper 2e15",
    ] {
      expect run_command("cycles cell.csv --max-gap 600 {options}").exit_code == 2
    }
  })
}

test "a damaged log exits with 1, and one that can't be read with 2" with scenarios {
  with_files([file("cell.csv", one_cycle)], () => {
    write_file("bad.csv", "{one_cycle}\n181,0")
    expect run_command("steps bad.csv")
      == refused(1, "bad.csv: line 10: expected 3 fields, but found 2")
    expect run_command("steps x") == refused(2, "\"x\": no such file or folder")
    expect run_command("steps cell.csv --max-gap=-1").exit_code == 2
    expect run_command("steps cell.csv --max-gap nan").exit_code == 2
  })
}

test "a log whose lines end in CR alone is refused, and isn't taken for an empty one"
    with scenarios {
  log = file("mac.csv", "time_s,current_a,voltage_v,celsius\r0,1,3,25\r36,1,4,25\r")
  expected = refused(1, "mac.csv: line 1: it ends in CR alone, and not in LF or CR LF")
  expect_result([log], "steps mac.csv", expected)
}

test "a discharge whose last current is cut to -0.0 doesn't pass for a finished one"
    with scenarios {
  start = "time_s,voltage_v,current_a\n0,3,0.001\n100,4,0.001\n100,4,-0.001\n190,3.009,-0.001\n"
  command = "cycles cut.csv --max-gap 600 --lower 3 --upper 4"
  with_files([], () => {
    write_file("cut.csv", "{start}191,3.008,-0.001")
    expect run_command(command).stdout.contains("1,interrupted,unfinished,")

    write_file("cut.csv", "{start}191,3.008,-0.0")
    expect run_command(command)
      == refused(1, "cut.csv: line 6: current_a may be cut short: if it's whole, add a newline")

    for whole in ["-0.0\n", "0.0", "-0.0\n192,3.1,-0.0"] {
      write_file("cut.csv", "{start}191,3.008,{whole}")
      expect run_command(command).stdout.contains("1,conditioning,")
    }
  })
}

test "a reader that goes away ends the tool with 141" with scenarios {
  with_files([file("cell.csv", one_cycle)], () => {
    process = start_command("steps cell.csv")
    process.close_output()
    expect process.wait_for_exit(1m) == 141
  })
}

test "rank compares the recipes in a folder" with scenarios {
  expected = """
    Normal cycles, up to cycle 5, the last complete one of additive/1.csv
    rank  recipe    cells  cycles  efficiency %  loss ppm  ± ppm  scatter  tester
    1     additive      2       6       99.9000    1000.0  219.9      0.0   219.9
    2     base          2       6       99.8000    2000.0  219.8      0.0   219.8

    Every recipe can be told from the others.

    Capacity in those cycles
    recipe     mean mAh  fade %/cycle  ± %/cycle
    additive  138.75000        0.0000     0.0000
    base      138.61111        0.0000     0.0000

    Conditioning cycles, which aren't ranked
    recipe    first efficiency %  lost mAh
    additive               80.00  27.77778
    base                   80.00  27.77778

    Left out
    additive/1.csv: cycle 3: the charge didn't end at --upper and --taper
    additive/2.CSV: cycle 3: the charge didn't end at --upper and --taper
    base/1.csv: cycle 3: the charge didn't end at --upper and --taper
    base/2.csv: cycle 3: the charge didn't end at --upper and --taper
    base/3.txt: isn't a .csv file in a recipe's folder
    stray.csv: isn't a .csv file in a recipe's folder

    """
  with_files(bench_study(), () => {
    command = "{rank_bench} --offset-error 1e-5 --gain-error"
    expect run_command("{command} 100") == printed(expected)
    expect run_command("{command} 300").stdout.contains("Tied at rank 1: additive, base\n")
    expect run_command("{command} 100 --through 4").stdout
      .starts_with("Normal cycles, up to cycle 4\n")
    expect run_command("{command} 100 --through 6").stdout
      .contains("base/1.csv: its last complete cycle is 5\n")
  })
}

test "rank needs the tester's accuracy, a folder of recipes, and sound logs" with scenarios {
  with_files(bench_study(), () => {
    expect run_command("{rank_bench} --gain-error 1").exit_code == 2
    expect run_command("{rank_bench} --offset-error 1").exit_code == 2

    options = "--max-gap 600 --lower 3 --upper 4 --gain-error 1 --offset-error 0"
    expect run_command("rank study/base {options}")
      == refused(1, "no logs were found: they go in FOLDER/RECIPE/CELL.csv")

    write_file("study/base/2.csv", "time_s,current_a,voltage_v\n0,x,3\n")
    expect run_command("rank study {options}")
      == refused(1, "base/2.csv: line 2: current_a isn't a number")
  })
}

test "a folder that's given as a log is called a folder" with scenarios {
  with_files(bench_study(), () => {
    expect run_command("steps study/base") == refused(2, "\"study/base\": it's a folder")
  })
}

test "a link to a recipe's only log isn't a second cell" with scenarios {
  with_files(bench_study(), () => {
    write_file("study/lone/1.csv", cell_losing(0.25))
    file_details.make_symlink("1.csv", "study/lone/latest.csv")
    ranked = run_command("{rank_bench} --offset-error 0 --gain-error 0").stdout
    expect ranked.contains("\n1     additive ")
    expect ranked.contains("lone: has fewer than 2 cells that can be compared\n")
    expect ranked.contains("lone/latest.csv: is the same file as lone/1.csv\n")
  })
}

test "links and copies are listed together by name, and a link to a copy is still a link"
    with scenarios {
  expected = """
    base/3.txt: isn't a .csv file in a recipe's folder
    base/4.csv: is the same file as base/1.csv
    base/5.csv: has the same contents as base/1.csv
    base/6.csv: is the same file as base/5.csv
    stray.csv: isn't a .csv file in a recipe's folder

    """
  with_files(bench_study(), () => {
    file_details.make_symlink("1.csv", "study/base/4.csv")
    write_file("study/base/5.csv", cell_losing(1.0))
    file_details.make_symlink("5.csv", "study/base/6.csv")
    expect run_command("{rank_bench} --offset-error 0 --gain-error 0").stdout.ends_with(expected)
  })
}

test "a link that leaves its folder is refused, even after sound logs" with scenarios {
  with_files(bench_study(), () => {
    write_file("elsewhere.csv", cell_losing(1.0))
    file_details.make_symlink("../../elsewhere.csv", "study/base/9.csv")
    ranked = run_command("{rank_bench} --offset-error 0 --gain-error 0")
    expect ranked == refused(2, "base/9.csv: is a link that leads out of its folder")

    // If several things are wrong, it's still the first by name that's reported.
    write_file("study/base/2.csv", "time_s,current_a,voltage_v\n0,x,3\n")
    expect run_command("{rank_bench} --offset-error 0 --gain-error 0")
      == refused(1, "base/2.csv: line 2: current_a isn't a number")
  })
}

table Start | text: Str {
  beside    | "."
  root      | ""
  study     | "/here/study"
  recipe    | "/here/study/a"
  backup    | "/here/backup/study/a"
}

table Part    | text: Str {
  up          | ".."
  recipe      | "a"
  subfolder   | "old"
  log         | "1.csv"
  missing     | "gone"
  hidden_link | ".link"
}

type Parts = List<Part> where 1 <= it.size <= 3
data Target { start: Start, parts: Parts }

fn Target.path(self) -> Path {
  system.any_path("{@start.text}/{@parts.map(part => part.text).join("/")}")
}

test "just the links that can't be followed are said to lead out" (
  target: Target,
  hidden_target: Target,
) with scenarios {
  study = [in_study("a/1.csv", one_cycle), in_study("a/old/1.csv", one_cycle)]
  (recipe, link) = ("a", "z.csv")
  is_in_recipe = each(true, false)
  folder: Path = if is_in_recipe { "study/{recipe}" } else { "study" }
  with_files(study, () => {
    file_details.make_symlink(hidden_target.path(), "study/a/.link")
    file_details.make_symlink(target.path(), "{folder}/{link}")
    var is_denied = false
    _ = io.stat("{folder}/{link}") catch e { is_denied = e.reason == :denied }

    ranked = run_command("{rank_bench} --offset-error 0 --gain-error 0")
    if is_denied {
      name = if is_in_recipe { "a/z.csv" } else { "z.csv" }
      expect ranked == refused(2, "{name}: is a link that leads out of its folder")
    } else {
      expect not ranked.stderr.contains("link")
    }
  })
}

test "of more logs than are opened at once, all are read, and the first bad one is named"
    with scenarios {
  with_files(bench_study(), () => {
    for cell in 100..170 {
      write_file("study/base/{cell}.csv", cell_losing(1.0, blank_lines: cell))
    }

    command = "{rank_bench} --offset-error 0 --gain-error 0"
    expect run_command(command).stdout.contains("2     base         72     216")

    write_file("study/base/169.csv", "time_s\n")
    expect run_command(command).stderr.starts_with("cycleff: base/169.csv: line 1:")
    write_file("study/base/168.csv", "time_s,current_a,voltage_v\n0,x,3\n")
    expect run_command(command).stderr.starts_with("cycleff: base/168.csv: line 2:")
  })
}

// The smallest charge that counts, and then nearly the largest discharge that a log can hold.
const lopsided = """
  time_s,current_a,voltage_v
  -1e15,1,3
  -9e14,1,4
  -9e14,-1,4
  0,-1,3
  0,1,3
  2e-19,1,4
  2e-19,-1e15,1e15
  5e14,-1e15,3
  5e14,1e-5,3
  500000000000001,1e-5,4
  500000000000001,-1e15,4
  1e15,-1e15,3
  1e15,0,3
  """

test "the most extreme readings and options still give finite figures" with scenarios {
  with_files(bench_study(), () => {
    for at, cell in ["additive/1.csv", "additive/2.CSV", "base/2.csv"] {
      write_file("study/{cell}", log_of(List.filled(3, bench.run(2.0, 1.0))) + "\n".repeat(at))
    }

    write_file("study/base/1.csv", lopsided)
    options =
      "--lower 3 --upper 4 --conditioning 1 --max-gap 1e15 --gain-error 1e15 --offset-error 1e15"
    ranked = run_command("rank study {options}")
    expect ranked.stdout.contains("Tied at rank 1: base, additive\n")
    expect not ranked.stdout.contains("NaN") and not ranked.stdout.lower_ascii().contains("inf")
  })
}

// The charge drops to a fifth of its rate at 240 s.
fn slowed_cycle(seconds: F64, logs_both_sides: Bool) -> Text {
  far_side = if logs_both_sides { "240,0.18,3.7" } else { "" }
  charge = "0,0.9,3 240,0.9,3.7 {far_side} 300,0.18,3.7 540,0.18,4 1040,0.18,4.2"
  "{charge} {steady_discharge(1040.0, seconds)}"
}

test "a change of rate between two samples doesn't part recipes that are alike" with scenarios {
  study = [
    cycled_log("a/1.csv", discharge_seconds[..4], 0.0, (_, seconds) => slowed_cycle(seconds, true)),
    cycled_log("a/2.csv", discharge_seconds[..4], 0.1, (_, seconds) => slowed_cycle(seconds, true)),
    cycled_log(
      "b/1.csv",
      discharge_seconds[..4],
      0.0,
      (_, seconds) => slowed_cycle(seconds, false),
    ),
    cycled_log(
      "b/2.csv",
      discharge_seconds[..4],
      0.1,
      (_, seconds) => slowed_cycle(seconds, false),
    ),
  ]

  expected = """
    Normal cycles, up to cycle 4, the last complete one of a/1.csv
    rank  recipe  cells  cycles  efficiency %  loss ppm    ± ppm  scatter   tester
    1=    a           2       6       98.8050   11950.0    655.2    635.3     19.9
    1=    b           2       6       93.2123   67877.4  57222.4    599.3  56623.1

    Tied at rank 1: a, b

    Capacity in those cycles
    recipe  mean mAh  fade %/cycle  ± %/cycle
    a       98.80500       -0.7142     0.0005
    b       98.80500       -0.7142     0.0005

    Conditioning cycles, which aren't ranked
    recipe  first efficiency %  lost mAh
    a                    90.00  10.00000
    b                    84.91  16.00000

    """
  expect_ranking(study, "--conditioning 1", expected)
}

fn charge_eased_by_a_quarter(_number: Int, seconds: F64) -> Text {
  "0,0.5,3 280,0.5,3.7 360,0.375,3.8 860,0.375,4.2 {steady_discharge(860.0, seconds)}"
}

// The discharge moves as much as a steady one of that many seconds.
fn discharge_doubled(_number: Int, seconds: F64) -> Text {
  end = 1252.5 + 0.72 * seconds
  "{steady_charge} 1000,-0.25,4.2 1500,-0.25,3.6 1510,-0.5,3.6 {end},-0.5,3"
}

test "a change of rate widens the tester's limit only if it's over a quarter" with scenarios {
  study = [
    cycled_log("a/1.csv", discharge_seconds[..4], 0.0, charge_eased_by_a_quarter),
    cycled_log("a/2.csv", discharge_seconds[..4], 0.1, charge_eased_by_a_quarter),
    cycled_log("b/1.csv", discharge_seconds[..4], 0.0, discharge_doubled),
    cycled_log("b/2.csv", discharge_seconds[..4], 0.1, discharge_doubled),
  ]

  expected = """
    Normal cycles, up to cycle 4, the last complete one of a/1.csv
    rank  recipe  cells  cycles  efficiency %  loss ppm   ± ppm  scatter  tester
    1     b           2       6       98.8050   11950.0  4127.4    635.3  3492.1
    2     a           2       6       98.1236   18764.1   650.7    630.9    19.8

    Every recipe can be told from the others.

    Capacity in those cycles
    recipe  mean mAh  fade %/cycle  ± %/cycle
    b       98.80500       -0.7142     0.3548
    a       98.80500       -0.7142     0.0005

    Conditioning cycles, which aren't ranked
    recipe  first efficiency %  lost mAh
    b                    90.00  10.00000
    a                    89.38  10.69444

    """
  expect_ranking(study, "--conditioning 1", expected)
}

test "a copy of a log isn't a replicate, unless it's in another recipe" with scenarios {
  study = [
    steady_log("a/1.csv", discharge_seconds[..4]),
    steady_log("a/2.csv", discharge_seconds[..4], extra: 0.1),
    steady_log("a/3.csv", discharge_seconds[..4]),
    steady_log("b/1.csv", discharge_seconds[..4]),
    steady_log("b/2.csv", discharge_seconds[..4], extra: 0.1),
    steady_log("c/1.csv", discharge_seconds[..4], extra: 5.0),
    steady_log("c/old.csv", discharge_seconds[..4], extra: 5.0),
  ]

  expected = """
    Normal cycles, up to cycle 4, the last complete one of a/1.csv
    rank  recipe  cells  cycles  efficiency %  loss ppm  ± ppm  scatter  tester
    1=    a           2       6       98.8050   11950.0  655.2    635.3    19.9
    1=    b           2       6       98.8050   11950.0  655.2    635.3    19.9

    Tied at rank 1: a, b

    Capacity in those cycles
    recipe  mean mAh  fade %/cycle  ± %/cycle
    a       98.80500       -0.7142     0.0005
    b       98.80500       -0.7142     0.0005

    Conditioning cycles, which aren't ranked
    recipe  first efficiency %  lost mAh
    a                    90.00  10.00000
    b                    90.00  10.00000

    Left out
    c: has fewer than 2 cells that can be compared
    a/3.csv: has the same contents as a/1.csv
    c/old.csv: has the same contents as c/1.csv

    """
  expect_ranking(study, "--conditioning 1", expected)
}

test "a recipe that can't be listed is reported in its turn, by name" with scenarios {
  with_files(bench_study(), () => {
    command = "{rank_bench} --offset-error 0 --gain-error 0"
    file_details.make_symlink("..", "study/away")
    write_file("study/base/1.csv", "time_s,current_a,voltage_v\n0,x,3\n")
    expect run_command(command) == refused(2, "away: is a link that leads out of its folder")

    write_file("study/additive/1.csv", "time_s,current_a,voltage_v\n0,x,3\n")
    expect run_command(command) == refused(1, "additive/1.csv: line 2: current_a isn't a number")
  })
}

// An anode half cell takes in 500 C as it discharges, and gives this many back as it charges.
fn anode_cycle(_number: Int, seconds: F64) -> Text {
  end = 560.0 + seconds
  "0,-1,1.4 500,-1,0.01 {minute_of_rest(500.0)} 560,1,0.1 {end},1,1.5 {minute_of_rest(end)}"
}

const anode_options = "--lower 0.01 --upper 1.5 --max-gap 600 --conditioning 1"
const rank_anodes = "rank study {anode_options} --gain-error 10 --offset-error 0"

test "cells that discharge first stop the ranking, but their cycles are listed" with scenarios {
  study = near_twins("a", [490.0; 5], anode_cycle) + near_twins("b", [499.5; 5], anode_cycle)
  with_files(study, () => {
    expect run_command(rank_anodes)
      == refused(1, "a: is over 100% efficient, so its cells may discharge first")
    expect run_command("cycles study/a/1.csv {anode_options}").stdout.contains("\n2,normal,")
  })
}

// Each step is sampled at its start and every 10 s, but not at its end. A charge lasts 4 s longer
// than its discharge, and each discharge is 1 s shorter than the last.
fn unended_log(name: Str, first_discharge: Int) -> TestFile {
  var contents = "time_s,current_a,voltage_v\n", start = 0
  for age in 0..5 {
    discharge = first_discharge - age
    for (seconds, reading) in [
      (discharge + 4, "1,4.2"),
      (60, "0,4.1"),
      (discharge, "-1,3"),
      (60, "0,3.1"),
    ] {
      for offset in 0..seconds by 10 { contents.add("{start + offset},{reading}\n") }
      start += seconds
    }
  }

  in_study(name, contents)
}

test "fade's ± allows for discharges whose ends weren't logged" with scenarios {
  study = [
    unended_log("a/1.csv", 3609),
    unended_log("a/2.csv", 3629),
    unended_log("b/1.csv", 3603),
    unended_log("b/2.csv", 3623),
  ]

  expected = """
    Normal cycles, up to cycle 5, the last complete one of a/1.csv
    rank  recipe  cells  cycles  efficiency %  loss ppm   ± ppm  scatter  tester
    1=    a           2       8       99.8621    1379.3  5171.8     48.3  5123.5
    1=    b           2       8       99.8619    1381.2  4902.8     48.5  4854.3

    Tied at rank 1: a, b

    Capacity in those cycles
    recipe    mean mAh  fade %/cycle  ± %/cycle
    a       1005.55556        0.0000     0.2210
    b       1004.16667        0.1105     0.2249

    Conditioning cycles, which aren't ranked
    recipe  first efficiency %  lost mAh
    a                   100.00   0.00000
    b                   100.28  -2.77778

    """
  expect_ranking(study, "--conditioning 1", expected)
}

// The discharge halves its rate at some moment within 8 s, and is counted as this many coulombs.
fn halved_cycle(_number: Int, coulombs: F64) -> Text {
  end = 968.0 + 2.0 * (coulombs - 406.0)
  rested_cycle("960,-1,3.5 968,-0.5,3.5 {end},-0.5,3", end)
}

test "a change of rate widens fade's ±, and a range that reaches down to 100% is ranked"
    with scenarios {
  a = near_twins("a", [490.0; 4], (_, seconds) => fast_cycle(seconds))
  b = near_twins("b", [501.0; 4], halved_cycle)
  expected = """
    Normal cycles, up to cycle 4, the last complete one of a/1.csv
    rank  recipe  cells  cycles  efficiency %  loss ppm   ± ppm  scatter  tester
    1     b           2       6      100.1990   -1990.0  4155.1    127.1  4028.0
    2     a           2       6       97.9990   20010.0   146.9    127.1    19.8

    Every recipe can be told from the others.

    Capacity in those cycles
    recipe   mean mAh  fade %/cycle  ± %/cycle
    b       139.16528        0.0000     0.3992
    a       136.10972        0.0000     0.0000

    Conditioning cycles, which aren't ranked
    recipe  first efficiency %  lost mAh
    b                   100.20  -0.27639
    a                    98.00   2.77917

    """
  expect_ranking(a + b, "--conditioning 1", expected)
}

// The first charge lasts `first_charge` seconds, and an outage may follow it. The rest last 500.
fn formed_log(name: Str, first_charge: F64, discharge: F64, has_outage: Bool) -> TestFile {
  cycled_log(name, [discharge; 5], 0.0, (number, seconds) => {
    if number > 1 { return fast_cycle(seconds) }
    start = first_charge + if has_outage { 900.0 } else { 60.0 }
    charge = "0,1,3.1 500,1,3.6 {first_charge - 200.0},1,4 {first_charge},1,4.2"
    rest = "{first_charge},0,4.1 {start},0,4.1"
    "{charge} {rest} {start},-1,4.1 {start + seconds},-1,3 {minute_of_rest(start + seconds)}"
  })
}

test "an interrupted first cycle doesn't hide the conditioning loss" with scenarios {
  study = [
    formed_log("a/1.csv", 931.0, 499.0, has_outage: false),
    formed_log("a/2.csv", 931.0, 498.99, has_outage: false),
    formed_log("b/1.csv", 1218.0, 498.0, has_outage: true),
    formed_log("b/2.csv", 1218.0, 497.99, has_outage: true),
    formed_log("c/1.csv", 1037.0, 497.0, has_outage: false),
    formed_log("c/2.csv", 1037.0, 496.99, has_outage: true),
  ]

  expected = """
    Normal cycles, up to cycle 5, the last complete one of a/1.csv
    rank  recipe  cells  cycles  efficiency %  loss ppm  ± ppm  scatter  tester
    1     a           2       6       99.7990    2010.0  147.0    127.1    20.0
    2     b           2       6       99.5990    4010.0  147.0    127.1    20.0
    3     c           2       6       99.3990    6010.0  147.0    127.1    19.9

    Every recipe can be told from the others.

    Capacity in those cycles
    recipe   mean mAh  fade %/cycle  ± %/cycle
    a       138.60972        0.0000     0.0000
    b       138.33194        0.0000     0.0000
    c       138.05417        0.0000     0.0000

    Conditioning cycles, which aren't ranked
    recipe  first efficiency %   lost mAh
    a                    53.60  120.00139
    b                        -          -
    c                    47.93  150.00000

    Left out
    all cells: cycle 2: not normal in every cell compared
    b/1.csv: cycle 1: samples are missing for longer than --max-gap
    b/2.csv: cycle 1: samples are missing for longer than --max-gap
    c/2.csv: cycle 1: samples are missing for longer than --max-gap

    """
  expect_ranking(study, "--conditioning 1", expected)
}
