// How `rank` finds a study's logs, and what it reports if some are wrong.
import file_details
import server/scenarios { run_command, write_file }
import ./fixtures {
  bench_study, cell_losing, milliamp_tester, rank_bench, rank_steady, steady_export, steady_log,
  two_pairs,
}
import ./harness { expect_result, expect_with_formats, printed, refused, with_files }

test "rank compares the recipes in a folder" with scenarios {
  expected = """
    Normal cycles, up to cycle 5, the last complete one of additive/1.csv
    rank  recipe    cells  cycles  efficiency %  loss ppm  ± ppm  scatter  tester
    1     additive      2       6       99.9000    1000.0  219.9      0.0   219.9
    2     base          2       6       99.8000    2000.0  219.8      0.0   219.8

    Every recipe can be told from the others.

    Capacity in those cycles
    recipe     mean mAh  fade %/cycle  ± %/cycle
    additive  138.75000        0.0000     0.0000
    base      138.61111        0.0000     0.0000

    Conditioning cycles, which aren't ranked
    recipe    first efficiency %  lost mAh
    additive               80.00  27.77778
    base                   80.00  27.77778

    Left out
    additive/1.csv: cycle 3: the charge didn't end at --upper and --taper
    additive/2.CSV: cycle 3: the charge didn't end at --upper and --taper
    base/1.csv: cycle 3: the charge didn't end at --upper and --taper
    base/2.csv: cycle 3: the charge didn't end at --upper and --taper
    base/3.txt: isn't a .csv file in a recipe's folder
    stray.csv: isn't a .csv file in a recipe's folder

    """
  with_files(bench_study(), () => {
    command = "{rank_bench} --offset-error 1e-5 --gain-error"
    expect run_command("{command} 100") == printed(expected)
    expect run_command("{command} 300").stdout.contains("Tied at rank 1: additive, base\n")
    expect run_command("{command} 100 --through 4").stdout
      .starts_with("Normal cycles, up to cycle 4\n")
    expect run_command("{command} 100 --through 6").stdout
      .contains("base/1.csv: its last complete cycle is 5\n")
  })
}

test "rank needs the tester's accuracy, a folder of recipes, and sound logs" with scenarios {
  with_files(bench_study(), () => {
    expect run_command("{rank_bench} --gain-error 1").exit_code == 2
    expect run_command("{rank_bench} --offset-error 1").exit_code == 2

    options = "--max-gap 600 --lower 3 --upper 4 --gain-error 1 --offset-error 0"
    expect run_command("rank study/base {options}")
      == refused(1, "no logs were found: they go in FOLDER/RECIPE/CELL.csv")

    write_file("study/base/2.csv", "time_s,current_a,voltage_v\n0,x,3\n")
    expect run_command("rank study {options}")
      == refused(1, "base/2.csv: line 2: current_a isn't a number")
  })
}

test "logs that aren't in a recipe's folder don't make a study" with scenarios {
  study = [steady_log("1.csv", [900.0, 999.0, 999.0]), steady_log("2.csv", [902.0, 999.0, 998.9])]
  expected = refused(1, "no logs were found: they go in FOLDER/RECIPE/CELL.csv")
  expect_result(study, rank_steady, expected)
}

test "of more logs than are opened at once, all are read, and the first bad one is named"
    with scenarios {
  with_files(bench_study(), () => {
    for cell in 100..170 {
      write_file("study/base/{cell}.csv", cell_losing(1.0, blank_lines: cell))
    }

    command = "{rank_bench} --offset-error 0 --gain-error 0"
    expect run_command(command).stdout.contains("2     base         72     216")

    write_file("study/base/169.csv", "time_s\n")
    expect run_command(command).stderr.starts_with("cycleff: base/169.csv: line 1:")
    write_file("study/base/168.csv", "time_s,current_a,voltage_v\n0,x,3\n")
    expect run_command(command).stderr.starts_with("cycleff: base/168.csv: line 2:")
  })
}

test "a recipe that can't be listed is reported in its turn, by name" with scenarios {
  with_files(bench_study(), () => {
    command = "{rank_bench} --offset-error 0 --gain-error 0"
    file_details.make_symlink("..", "study/away")
    write_file("study/base/1.csv", "time_s,current_a,voltage_v\n0,x,3\n")
    expect run_command(command) == refused(2, "away: is a link that leads out of its folder")

    write_file("study/additive/1.csv", "time_s,current_a,voltage_v\n0,x,3\n")
    expect run_command(command) == refused(1, "additive/1.csv: line 2: current_a isn't a number")
  })
}

test "a damaged log is reported before two later ones that may be one cell" with scenarios {
  var study = two_pairs() + [steady_export("b/1.txt", [890.0, 997.0])]
  study[1].contents = study[1].contents.replace("1500,", "999,")
  expected = refused(1, "a/2.csv: line 6: time_s goes backward")
  expect_with_formats(milliamp_tester, study, rank_steady, expected)
}
