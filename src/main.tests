// These tests run the real main on a simulated machine.
import file_details
import io
import system
import server/scenarios { run_command, start_command, write_file }
import ./scenes/fixtures {
  bench_study, cell_losing, discharge_seconds, one_cycle, rank_bench, steady_log,
}
import ./scenes/harness {
  expect_ranking, expect_result, file, in_study, printed, refused, with_files,
}

test "steps lists a log's steps" with scenarios {
  expected = """
    step,kind,start_s,end_s,intervals,charge_mah,energy_mwh,end_a,end_v
    1,rest,0,36,1,0,0,0,3
    2,charge,36,108,2,20,70,1,4
    3,discharge,108,144,2,-10,-35,-1,3
    4,rest,144,180,2,0,0,0,3.25

    """
  with_files([file("cell.csv", one_cycle)], () => {
    expect run_command("steps cell.csv") == printed(expected)
    expect run_command("steps cell.csv --max-gap 60").stdout.contains("3,gap,36,108,1,0,0,1,4\n")
    expect run_command("steps cell.csv --rest-current 1").stdout.lines().size == 2
  })
}

test "cycles lists each cycle, and gives no efficiency for an interrupted one" with scenarios {
  expected = """
    cycle,status,interruption,start_s,in_mah,out_mah,in_mwh,out_mwh,loss_mah,efficiency
    1,conditioning,,36,20,10,70,35,10,0.5
    2,normal,,180,40,30,140,105,10,0.75
    3,interrupted,unfinished,432,10,0,32.5,0,,

    """
  with_files([], () => {
    write_file("three.csv", "{one_cycle}\n180,1,3\n324,1,4\n324,-1,4\n432,-1,3\n432,1,3\n468,1,3.5")
    command = "cycles three.csv --max-gap 600 --lower 3 --upper 4 --conditioning 1"
    expect run_command(command) == printed(expected)
    expect run_command("{command} --taper 0.5").stdout.contains("2,interrupted,charge_cutoff,")
  })
}

test "a wait of exactly --max-gap isn't a gap, and a miss of exactly --margin is allowed"
    with scenarios {
  header = "time_s,current_a,voltage_v\n"
  with_files([], () => {
    write_file("gap.csv", "{header}6.1,1,3\n16.1,1,4.2\n16.1,-1,4.2\n25,-1,2.8\n25,0,3\n")
    write_file("margin.csv", "{header}0,1,3\n10,1,4.2\n10,-1,4.2\n19,-1,2.81\n19,0,3\n")
    listed = run_command("cycles {each("gap", "margin")}.csv --max-gap 10 --lower 2.8 --upper 4.2")
    expect listed.stdout.contains("\n1,conditioning,")
  })
}

test "a protocol that makes no sense is refused" with scenarios {
  with_files([file("cell.csv", one_cycle)], () => {
    expect run_command("cycles cell.csv --max-gap 600 --lower 3 --upper 4").exit_code == 0
    expect run_command("cycles cell.csv --lower 3 --upper 4").exit_code == 2
    for options in [
      "--lower 3",
      "--lower 4 --upper 3",
      "--lower 3 --upper 4 --margin 0.5",
      "--lower 3 --upper 4 --conditioning 0",
      "--lower 3 --upper 4 --discharge-taper=-0.1",
      "--lower 3 --upper 4 --discharge-taper 2e15",
    ] {
      expect run_command("cycles cell.csv --max-gap 600 {options}").exit_code == 2
    }
  })
}

test "a damaged log exits with 1, and one that can't be read with 2" with scenarios {
  with_files([file("cell.csv", one_cycle)], () => {
    write_file("bad.csv", "{one_cycle}\n181,0")
    expect run_command("steps bad.csv")
      == refused(1, "bad.csv: line 10: expected 3 fields, but found 2")
    expect run_command("steps x") == refused(2, "\"x\": no such file or folder")
    expect run_command("steps cell.csv --max-gap=-1").exit_code == 2
    expect run_command("steps cell.csv --max-gap nan").exit_code == 2
  })
}

test "a log whose lines end in CR alone is refused, and isn't taken for an empty one"
    with scenarios {
  log = file("mac.csv", "time_s,current_a,voltage_v,celsius\r0,1,3,25\r36,1,4,25\r")
  expected = refused(1, "mac.csv: line 1: it ends in CR alone, and not in LF or CR LF")
  expect_result([log], "steps mac.csv", expected)
}

test "a discharge whose last current is cut to -0.0 doesn't pass for a finished one"
    with scenarios {
  start = "time_s,voltage_v,current_a\n0,3,0.001\n100,4,0.001\n100,4,-0.001\n190,3.009,-0.001\n"
  command = "cycles cut.csv --max-gap 600 --lower 3 --upper 4"
  with_files([], () => {
    write_file("cut.csv", "{start}191,3.008,-0.001")
    expect run_command(command).stdout.contains("1,interrupted,unfinished,")

    write_file("cut.csv", "{start}191,3.008,-0.0")
    expect run_command(command)
      == refused(1, "cut.csv: line 6: current_a may be cut short: if it's whole, add a newline")

    for whole in ["-0.0\n", "0.0", "-0.0\n192,3.1,-0.0"] {
      write_file("cut.csv", "{start}191,3.008,{whole}")
      expect run_command(command).stdout.contains("1,conditioning,")
    }
  })
}

test "a reader that goes away ends the tool with 141" with scenarios {
  with_files([file("cell.csv", one_cycle)], () => {
    process = start_command("steps cell.csv")
    process.close_output()
    expect process.wait_for_exit(1m) == 141
  })
}

test "rank compares the recipes in a folder" with scenarios {
  expected = """
    Normal cycles, up to cycle 5, the last complete one of additive/1.csv
    rank  recipe    cells  cycles  efficiency %  loss ppm  ± ppm  scatter  tester
    1     additive      2       6       99.9000    1000.0  219.9      0.0   219.9
    2     base          2       6       99.8000    2000.0  219.8      0.0   219.8

    Every recipe can be told from the others.

    Capacity in those cycles
    recipe     mean mAh  fade %/cycle  ± %/cycle
    additive  138.75000        0.0000     0.0000
    base      138.61111        0.0000     0.0000

    Conditioning cycles, which aren't ranked
    recipe    first efficiency %  lost mAh
    additive               80.00  27.77778
    base                   80.00  27.77778

    Left out
    additive/1.csv: cycle 3: the charge didn't end at --upper and --taper
    additive/2.CSV: cycle 3: the charge didn't end at --upper and --taper
    base/1.csv: cycle 3: the charge didn't end at --upper and --taper
    base/2.csv: cycle 3: the charge didn't end at --upper and --taper
    base/3.txt: isn't a .csv file in a recipe's folder
    stray.csv: isn't a .csv file in a recipe's folder

    """
  with_files(bench_study(), () => {
    command = "{rank_bench} --offset-error 1e-5 --gain-error"
    expect run_command("{command} 100") == printed(expected)
    expect run_command("{command} 300").stdout.contains("Tied at rank 1: additive, base\n")
    expect run_command("{command} 100 --through 4").stdout
      .starts_with("Normal cycles, up to cycle 4\n")
    expect run_command("{command} 100 --through 6").stdout
      .contains("base/1.csv: its last complete cycle is 5\n")
  })
}

test "rank needs the tester's accuracy, a folder of recipes, and sound logs" with scenarios {
  with_files(bench_study(), () => {
    expect run_command("{rank_bench} --gain-error 1").exit_code == 2
    expect run_command("{rank_bench} --offset-error 1").exit_code == 2

    options = "--max-gap 600 --lower 3 --upper 4 --gain-error 1 --offset-error 0"
    expect run_command("rank study/base {options}")
      == refused(1, "no logs were found: they go in FOLDER/RECIPE/CELL.csv")

    write_file("study/base/2.csv", "time_s,current_a,voltage_v\n0,x,3\n")
    expect run_command("rank study {options}")
      == refused(1, "base/2.csv: line 2: current_a isn't a number")
  })
}

test "a folder that's given as a log is called a folder" with scenarios {
  with_files(bench_study(), () => {
    expect run_command("steps study/base") == refused(2, "\"study/base\": it's a folder")
  })
}

test "a link to a recipe's only log isn't a second cell" with scenarios {
  with_files(bench_study(), () => {
    write_file("study/lone/1.csv", cell_losing(0.25))
    file_details.make_symlink("1.csv", "study/lone/latest.csv")
    ranked = run_command("{rank_bench} --offset-error 0 --gain-error 0").stdout
    expect ranked.contains("\n1     additive ")
    expect ranked.contains("lone: has fewer than 2 cells that can be compared\n")
    expect ranked.contains("lone/latest.csv: is the same file as lone/1.csv\n")
  })
}

test "links and copies are listed together by name, and a link to a copy is still a link"
    with scenarios {
  expected = """
    base/3.txt: isn't a .csv file in a recipe's folder
    base/4.csv: is the same file as base/1.csv
    base/5.csv: has the same contents as base/1.csv
    base/6.csv: is the same file as base/5.csv
    stray.csv: isn't a .csv file in a recipe's folder

    """
  with_files(bench_study(), () => {
    file_details.make_symlink("1.csv", "study/base/4.csv")
    write_file("study/base/5.csv", cell_losing(1.0))
    file_details.make_symlink("5.csv", "study/base/6.csv")
    expect run_command("{rank_bench} --offset-error 0 --gain-error 0").stdout.ends_with(expected)
  })
}

test "a link that leaves its folder is refused, even after sound logs" with scenarios {
  with_files(bench_study(), () => {
    write_file("elsewhere.csv", cell_losing(1.0))
    file_details.make_symlink("../../elsewhere.csv", "study/base/9.csv")
    ranked = run_command("{rank_bench} --offset-error 0 --gain-error 0")
    expect ranked == refused(2, "base/9.csv: is a link that leads out of its folder")

    // If several things are wrong, it's still the first by name that's reported.
    write_file("study/base/2.csv", "time_s,current_a,voltage_v\n0,x,3\n")
    expect run_command("{rank_bench} --offset-error 0 --gain-error 0")
      == refused(1, "base/2.csv: line 2: current_a isn't a number")
  })
}

table Start | text: Str {
  beside    | "."
  root      | ""
  study     | "/here/study"
  recipe    | "/here/study/a"
  backup    | "/here/backup/study/a"
}

table Part    | text: Str {
  up          | ".."
  recipe      | "a"
  subfolder   | "old"
  log         | "1.csv"
  missing     | "gone"
  hidden_link | ".link"
}

type Parts = List<Part> where 1 <= it.size <= 3
data Target { start: Start, parts: Parts }

fn Target.path(self) -> Path {
  system.any_path("{@start.text}/{@parts.map(part => part.text).join("/")}")
}

test "just the links that can't be followed are said to lead out" (
  target: Target,
  hidden_target: Target,
) with scenarios {
  study = [in_study("a/1.csv", one_cycle), in_study("a/old/1.csv", one_cycle)]
  (recipe, link) = ("a", "z.csv")
  is_in_recipe = each(true, false)
  folder: Path = if is_in_recipe { "study/{recipe}" } else { "study" }
  with_files(study, () => {
    file_details.make_symlink(hidden_target.path(), "study/a/.link")
    file_details.make_symlink(target.path(), "{folder}/{link}")
    var is_denied = false
    _ = io.stat("{folder}/{link}") catch e { is_denied = e.reason == :denied }

    ranked = run_command("{rank_bench} --offset-error 0 --gain-error 0")
    if is_denied {
      name = if is_in_recipe { "a/z.csv" } else { "z.csv" }
      expect ranked == refused(2, "{name}: is a link that leads out of its folder")
    } else {
      expect not ranked.stderr.contains("link")
    }
  })
}

test "of more logs than are opened at once, all are read, and the first bad one is named"
    with scenarios {
  with_files(bench_study(), () => {
    for cell in 100..170 {
      write_file("study/base/{cell}.csv", cell_losing(1.0, blank_lines: cell))
    }

    command = "{rank_bench} --offset-error 0 --gain-error 0"
    expect run_command(command).stdout.contains("2     base         72     216")

    write_file("study/base/169.csv", "time_s\n")
    expect run_command(command).stderr.starts_with("cycleff: base/169.csv: line 1:")
    write_file("study/base/168.csv", "time_s,current_a,voltage_v\n0,x,3\n")
    expect run_command(command).stderr.starts_with("cycleff: base/168.csv: line 2:")
  })
}

test "a copy of a log isn't a replicate, unless it's in another recipe" with scenarios {
  study = [
    steady_log("a/1.csv", discharge_seconds[..4]),
    steady_log("a/2.csv", discharge_seconds[..4], extra: 0.1),
    steady_log("a/3.csv", discharge_seconds[..4]),
    steady_log("b/1.csv", discharge_seconds[..4]),
    steady_log("b/2.csv", discharge_seconds[..4], extra: 0.1),
    steady_log("c/1.csv", discharge_seconds[..4], extra: 5.0),
    steady_log("c/old.csv", discharge_seconds[..4], extra: 5.0),
  ]

  expected = """
    Normal cycles, up to cycle 4, the last complete one of a/1.csv
    rank  recipe  cells  cycles  efficiency %  loss ppm  ± ppm  scatter  tester
    1=    a           2       6       98.8050   11950.0  655.2    635.3    19.9
    1=    b           2       6       98.8050   11950.0  655.2    635.3    19.9

    Tied at rank 1: a, b

    Capacity in those cycles
    recipe  mean mAh  fade %/cycle  ± %/cycle
    a       98.80500       -0.7142     0.0005
    b       98.80500       -0.7142     0.0005

    Conditioning cycles, which aren't ranked
    recipe  first efficiency %  lost mAh
    a                    90.00  10.00000
    b                    90.00  10.00000

    Left out
    c: has fewer than 2 cells that can be compared
    a/3.csv: has the same contents as a/1.csv
    c/old.csv: has the same contents as c/1.csv

    """
  expect_ranking(study, "--conditioning 1", expected)
}

test "a recipe that can't be listed is reported in its turn, by name" with scenarios {
  with_files(bench_study(), () => {
    command = "{rank_bench} --offset-error 0 --gain-error 0"
    file_details.make_symlink("..", "study/away")
    write_file("study/base/1.csv", "time_s,current_a,voltage_v\n0,x,3\n")
    expect run_command(command) == refused(2, "away: is a link that leads out of its folder")

    write_file("study/additive/1.csv", "time_s,current_a,voltage_v\n0,x,3\n")
    expect run_command(command) == refused(1, "additive/1.csv: line 2: current_a isn't a number")
  })
}
