// `rank --exclude`.
import file_details
import system
import server/scenarios { run_command, write_file }
import ./fixtures { milliamp_tester, rank_steady, steady_export, steady_log, two_pairs }
import ./harness {
  TestFile, expect_ranking, expect_with_formats, in_study, printed, refused, with_files,
}

fn leaky_log(name: Str) -> TestFile { steady_log(name, [850.0, 985.0, 984.0]) }

fn three_pairs() -> List<TestFile> {
  two_pairs()
    + [steady_log("c/1.csv", [880.0, 995.0, 995.0]), steady_log("c/2.csv", [886.0, 995.0, 994.9])]
}

test "an excluded cell doesn't tie the recipes, and is listed" with scenarios {
  expected = """
    Normal cycles, up to cycle 3, the last complete one of a/1.csv
    rank  recipe  cells  cycles  efficiency %  loss ppm  ± ppm  scatter  tester
    1     a           2       4       99.8975    1025.0  337.6    317.7    20.0
    2     b           2       4       99.6975    3025.0  337.6    317.7    20.0
    3     c           2       4       99.4975    5025.0  337.6    317.7    19.9

    Every recipe can be told from the others.

    Capacity in those cycles
    recipe  mean mAh  fade %/cycle  ± %/cycle
    a       99.89750        0.0050     0.0636
    b       99.69750        0.0050     0.0637
    c       99.49750        0.0050     0.0639

    Conditioning cycles, which aren't ranked
    recipe  first efficiency %  lost mAh
    a                    90.10   9.90000
    b                    89.20  10.80000
    c                    88.30  11.70000

    Left out
    a/3.csv: was excluded

    """
  study = three_pairs() + [leaky_log("a/3.csv")]
  expect_ranking(study, "--conditioning 1 --exclude a/3.csv", expected)
}

test "an excluded log doesn't end the comparison, and its outage costs no cycle" with scenarios {
  study = [
    steady_log("a/1.csv", [900.0, 998.0, 999.0, 999.0, 999.0]),
    steady_log("a/2.csv", [902.0, 998.0, 999.0, 999.0, 998.8]),
    in_study("a/notes.md", "Filled on Monday.\n"),
    steady_log("b/1.csv", [870.0, 990.0, 990.0, 980.0], outages: [2]),
    steady_log("b/2.csv", [890.0, 995.0, 996.0, 996.0, 996.0]),
    steady_log("b/3.csv", [894.0, 995.0, 996.0, 996.0, 995.8]),
    in_study("b/notes.md", "Cell 1 leaked.\n"),
  ]
  expected = """
    Normal cycles, up to cycle 5, the last complete one of a/1.csv
    rank  recipe  cells  cycles  efficiency %  loss ppm  ± ppm  scatter  tester
    1     a           2       8       99.8725    1275.0  337.6    317.7    20.0
    2     b           2       8       99.5725    4275.0  337.6    317.7    20.0

    Every recipe can be told from the others.

    Capacity in those cycles
    recipe  mean mAh  fade %/cycle  ± %/cycle
    a       99.87250       -0.0271     0.0382
    b       99.57250       -0.0271     0.0383

    Conditioning cycles, which aren't ranked
    recipe  first efficiency %  lost mAh
    a                    90.10   9.90000
    b                    89.20  10.80000

    Left out
    a/notes.md: isn't a .csv file in a recipe's folder
    b/1.csv: was excluded
    b/notes.md: isn't a .csv file in a recipe's folder

    """
  expect_ranking(study, "--conditioning 1 --exclude b/1.csv", expected)
}

test "damage in an excluded log stops nothing, and one named twice is listed once" with scenarios {
  study = two_pairs() + [
    in_study("a/0.csv", "Channel fault\n"),
    in_study("b/3.csv", leaky_log("b/3.csv").contents.replace("1500,-0.36", "1500,OVERLOAD")),
  ]
  expected = """
    Normal cycles, up to cycle 3, the last complete one of a/1.csv
    rank  recipe  cells  cycles  efficiency %  loss ppm  ± ppm  scatter  tester
    1     a           2       4       99.8975    1025.0  337.6    317.7    20.0
    2     b           2       4       99.6975    3025.0  337.6    317.7    20.0

    Every recipe can be told from the others.

    Capacity in those cycles
    recipe  mean mAh  fade %/cycle  ± %/cycle
    a       99.89750        0.0050     0.0636
    b       99.69750        0.0050     0.0637

    Conditioning cycles, which aren't ranked
    recipe  first efficiency %  lost mAh
    a                    90.10   9.90000
    b                    89.20  10.80000

    Left out
    a/0.csv: was excluded
    b/3.csv: was excluded

    """
  options = "--conditioning 1 --exclude b/3.csv --exclude a/0.csv --exclude b/3.csv"
  expect_ranking(study, options, expected)
}

test "a recipe that an exclusion leaves with one cell isn't ranked" with scenarios {
  expected = """
    Normal cycles, up to cycle 3, the last complete one of b/1.csv
    rank  recipe  cells  cycles  efficiency %  loss ppm  ± ppm  scatter  tester
    1     b           2       4       99.6975    3025.0  337.6    317.7    20.0
    2     c           2       4       99.4975    5025.0  337.6    317.7    19.9

    Every recipe can be told from the others.

    Capacity in those cycles
    recipe  mean mAh  fade %/cycle  ± %/cycle
    b       99.69750        0.0050     0.0637
    c       99.49750        0.0050     0.0639

    Conditioning cycles, which aren't ranked
    recipe  first efficiency %  lost mAh
    b                    89.20  10.80000
    c                    88.30  11.70000

    Left out
    a: has fewer than 2 cells that can be compared
    a/1.csv: was excluded

    """
  expect_ranking(three_pairs(), "--conditioning 1 --exclude a/1.csv", expected)
}

test "with every log excluded, the report says that nothing can be ranked" with scenarios {
  expected = """
    No recipe can be ranked.

    Left out
    a: has fewer than 2 cells that can be compared
    a/1.csv: was excluded
    a/2.csv: was excluded

    """
  expect_ranking(two_pairs()[..2], "--conditioning 1 --exclude a/1.csv --exclude a/2.csv", expected)
}

test "excluding a rewritten log lets its export be ranked" with scenarios {
  study = two_pairs() + [steady_export("a/1.txt", [900.0, 999.0, 999.0, 999.0])]
  expected = """
    Normal cycles, up to cycle 3, the last complete one of a/2.csv
    rank  recipe  cells  cycles  efficiency %  loss ppm  ± ppm  scatter  tester
    1     a           2       4       99.8975    1025.0  337.6    317.7    20.0
    2     b           2       4       99.6975    3025.0  337.6    317.7    20.0

    Every recipe can be told from the others.

    Capacity in those cycles
    recipe  mean mAh  fade %/cycle  ± %/cycle
    a       99.89750        0.0050     0.0636
    b       99.69750        0.0050     0.0637

    Conditioning cycles, which aren't ranked
    recipe  first efficiency %  lost mAh
    a                    90.10   9.90000
    b                    89.20  10.80000

    Left out
    a/1.csv: was excluded

    """
  command = "{rank_steady} --exclude a/1.csv"
  expect_with_formats(milliamp_tester, study, command, printed(expected))
}

test "only a log can be excluded, and only by its name in reports" with scenarios {
  others = ["a/3.csv", "a/notes.md", "a/.3.csv", "a/old/3.csv", "stray.csv"]
  misnamed = ["a/4.csv", "a", "a/", "3.csv", "a/3", "a/3.CSV", "./a/3.csv", "study/a/3.csv", ""]
  with_files(two_pairs() + others.map(name => leaky_log(name)), () => {
    for name in others[1..] + misnamed {
      expect run_command("{rank_steady} --exclude a/3.csv --exclude={name}")
        == refused(2, "{name}: isn't a log in the study")
    }
  })
}

test "a mistaken --exclude is reported before what else is wrong with the study" with scenarios {
  command = "{rank_steady} --exclude b/1.csv"
  unknown = refused(2, "b/1.csv: isn't a log in the study")
  with_files([in_study("a/notes.md", "")], () => {
    expect run_command(command) == unknown
    write_file("study/a/1.csv", "Channel fault\n")
    file_details.make_symlink("..", "study/away")
    expect run_command(command) == unknown

    // It can't be told whether this one is a log.
    expect run_command("{rank_steady} --exclude away/1.csv")
      == refused(2, "away: is a link that leads out of its folder")
  })
}

test "a log with a control character in its name is excluded as reports write it" with scenarios {
  with_files(two_pairs() + [leaky_log("a/3\t.csv")], () => {
    expect run_command("{rank_steady} --exclude a/3\u{fffd}.csv").stdout
      .ends_with("Left out\na/3\u{fffd}.csv: was excluded\n")
  })
}

test "a copy of an excluded log is left out, even under an earlier name" with scenarios {
  expected = """
    Normal cycles, up to cycle 3, the last complete one of a/1.csv
    rank  recipe  cells  cycles  efficiency %  loss ppm  ± ppm  scatter  tester
    1     a           2       4       99.8975    1025.0  337.6    317.7    20.0
    2     b           2       4       99.6975    3025.0  337.6    317.7    20.0

    Every recipe can be told from the others.

    Capacity in those cycles
    recipe  mean mAh  fade %/cycle  ± %/cycle
    a       99.89750        0.0050     0.0636
    b       99.69750        0.0050     0.0637

    Conditioning cycles, which aren't ranked
    recipe  first efficiency %  lost mAh
    a                    90.10   9.90000
    b                    89.20  10.80000

    Left out
    a/0.csv: has the same contents as a/3.csv
    a/3.csv: was excluded

    """
  study = two_pairs() + [leaky_log("a/0.csv"), leaky_log("a/3.csv")]
  expect_ranking(study, "--conditioning 1 --exclude a/3.csv", expected)
}

test "no copy or link brings an excluded cell back" with scenarios {
  left_out = """
    a/0.csv: has the same contents as a/3.csv
    a/00.csv: is the same file as a/3.csv
    a/3.csv: was excluded
    a/4.csv: has the same contents as a/3.csv

    """
  command = "{rank_steady} --exclude a/3.csv"
  with_files(three_pairs() + [leaky_log("a/3.csv")], () => {
    expected = run_command(command).stdout.replace("a/3.csv: was excluded\n", left_out)
    for log in [leaky_log("a/0.csv"), leaky_log("a/4.csv")] { write_file(log.path, log.contents) }
    file_details.make_symlink("3.csv", "study/a/00.csv")
    expect run_command(command) == printed(expected)
  })
}

test "an excluded log doesn't count under a second name for its recipe" with scenarios {
  with_files(two_pairs() + [leaky_log("a/3.csv"), leaky_log("b/3.csv")], () => {
    file_details.make_symlink("a", "study/best")
    ranked = run_command("{rank_steady} --exclude best/3.csv").stdout
    expect ranked.ends_with(
      "Left out\na/3.csv: is the same file as best/3.csv\nbest/3.csv: was excluded\n"
    )
  })
}

test "what can't be opened as a log stops nothing once it's excluded" with scenarios {
  with_files(two_pairs() + [in_study("a/.old/1.csv", "")], () => {
    expected = "{run_command(rank_steady).stdout}\nLeft out\na/z.csv: was excluded\n"
    target = each("gone.csv", "z.csv", ".old", "../b/1.csv")
    file_details.make_symlink(system.any_path(target), "study/a/z.csv")
    expect run_command(rank_steady).exit_code == 2
    expect run_command("{rank_steady} --exclude a/z.csv") == printed(expected)
  })
}
