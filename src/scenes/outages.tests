// Which cells and cycles are compared, when outages interrupt some of them.
import server/scenarios
import ./fixtures { steady_log }
import ./harness { expect_ranking, file }

// The discharges of a cell that gets more efficient as it ages.
const aging = [900.0, 980.0, 990.0, 995.0, 996.0, 996.4, 996.6, 996.8, 997.0, 997.2]

test "an outage doesn't part recipes that are alike" with scenarios {
  study = [
    steady_log("a/1.csv", aging[..5]),
    steady_log("a/2.csv", aging[..5], extra: 0.1),
    steady_log("b/1.csv", aging[..5], outages: [2]),
    steady_log("b/2.csv", aging[..5], extra: 0.1, outages: [2]),
  ]

  expected = """
    Normal cycles, up to cycle 5, the last complete one of a/1.csv
    rank  recipe  cells  cycles  efficiency %  loss ppm  ± ppm  scatter  tester
    1=    a           2       6       99.3717    6283.3  655.2    635.3    19.9
    1=    b           2       6       99.3717    6283.3  655.2    635.3    19.9

    Tied at rank 1: a, b

    Capacity in those cycles
    recipe  mean mAh  fade %/cycle  ± %/cycle
    a       99.37167       -0.3030     0.0002
    b       99.37167       -0.3030     0.0002

    Conditioning cycles, which aren't ranked
    recipe  first efficiency %  lost mAh
    a                    90.00  10.00000
    b                    90.00  10.00000

    Left out
    all cells: cycle 2: not normal in every cell compared
    b/1.csv: cycle 2: samples are missing for longer than --max-gap
    b/2.csv: cycle 2: samples are missing for longer than --max-gap

    """
  expect_ranking(study, "--conditioning 1", expected)
}

test "an outage doesn't make the worse recipe win" with scenarios {
  study = [
    steady_log("a/1.csv", aging[..5]),
    steady_log("a/2.csv", aging[..5], extra: 0.1),
    steady_log("b/1.csv", aging[..5], extra: -2.0, outages: [2]),
    steady_log("b/2.csv", aging[..5], extra: -1.9, outages: [2]),
  ]

  expected = """
    Normal cycles, up to cycle 5, the last complete one of a/1.csv
    rank  recipe  cells  cycles  efficiency %  loss ppm  ± ppm  scatter  tester
    1     a           2       6       99.3717    6283.3  655.2    635.3    19.9
    2     b           2       6       99.1717    8283.3  655.2    635.3    19.9

    Every recipe can be told from the others.

    Capacity in those cycles
    recipe  mean mAh  fade %/cycle  ± %/cycle
    a       99.37167       -0.3030     0.0002
    b       99.17167       -0.3036     0.0002

    Conditioning cycles, which aren't ranked
    recipe  first efficiency %  lost mAh
    a                    90.00  10.00000
    b                    90.00  10.00000

    Left out
    all cells: cycle 2: not normal in every cell compared
    b/1.csv: cycle 2: samples are missing for longer than --max-gap
    b/2.csv: cycle 2: samples are missing for longer than --max-gap

    """
  expect_ranking(study, "--conditioning 1", expected)
}

test "an outage during conditioning doesn't part recipes that are alike" with scenarios {
  study = [
    steady_log("a/1.csv", aging[..6]),
    steady_log("a/2.csv", aging[..6], extra: 0.1),
    steady_log("b/1.csv", aging[..6], outages: [2]),
    steady_log("b/2.csv", aging[..6], extra: 0.1, outages: [2]),
  ]

  expected = """
    Normal cycles, up to cycle 6, the last complete one of a/1.csv
    rank  recipe  cells  cycles  efficiency %  loss ppm  ± ppm  scatter  tester
    1=    a           2       6       99.5850    4150.0  655.3    635.3    20.0
    1=    b           2       6       99.5850    4150.0  655.3    635.3    20.0

    Tied at rank 1: a, b

    Capacity in those cycles
    recipe  mean mAh  fade %/cycle  ± %/cycle
    a       99.58500       -0.0703     0.0000
    b       99.58500       -0.0703     0.0000

    Conditioning cycles, which aren't ranked
    recipe  first efficiency %  lost mAh
    a                    90.00  11.99500
    b                    90.00         -

    Left out
    all cells: cycle 3: not normal in every cell compared
    b/1.csv: cycle 2: samples are missing for longer than --max-gap
    b/2.csv: cycle 2: samples are missing for longer than --max-gap

    """
  expect_ranking(study, "--conditioning 2", expected)
}

test "cells that aren't compared, and cycles past the last, take nothing away" with scenarios {
  study = [
    steady_log("a/1.csv", aging[..7]),
    steady_log("a/2.csv", aging[..7], extra: 0.1, outages: [6]),
    steady_log("a/3.csv", aging[..4], extra: 0.2, outages: [3]),
    steady_log("b/1.csv", aging[..7], extra: -2.0),
    steady_log("b/2.csv", aging[..7], extra: -1.9),
    steady_log("c/1.csv", aging[..7], outages: [2]),
  ]

  expected = """
    Normal cycles, up to cycle 5
    rank  recipe  cells  cycles  efficiency %  loss ppm  ± ppm  scatter  tester
    1     a           2       8       99.0300    9700.0  655.2    635.3    19.9
    2     b           2       8       98.8300   11700.0  655.2    635.3    19.9

    Every recipe can be told from the others.

    Capacity in those cycles
    recipe  mean mAh  fade %/cycle  ± %/cycle
    a       99.03000       -0.5408     0.0004
    b       98.83000       -0.5419     0.0004

    Conditioning cycles, which aren't ranked
    recipe  first efficiency %  lost mAh
    a                    90.00  10.00000
    b                    90.00  10.00000

    Left out
    c: has fewer than 2 cells that can be compared
    a/3.csv: its last complete cycle is 4
    a/2.csv: cycle 6: samples are missing for longer than --max-gap
    a/3.csv: cycle 3: samples are missing for longer than --max-gap
    c/1.csv: cycle 2: samples are missing for longer than --max-gap

    """
  expect_ranking(study, "--conditioning 1 --through 5", expected)
}

test "cells that share one normal cycle aren't ranked" with scenarios {
  study = [
    steady_log("a/1.csv", aging[..4], outages: [2]),
    steady_log("a/2.csv", aging[..4], extra: 0.1),
    steady_log("b/1.csv", aging[..4], extra: -2.0, outages: [3]),
    steady_log("b/2.csv", aging[..4], extra: -1.9),
  ]

  expected = """
    No recipe can be ranked.

    Left out
    all cells: they share fewer than 2 normal cycles
    a/1.csv: cycle 2: samples are missing for longer than --max-gap
    b/1.csv: cycle 3: samples are missing for longer than --max-gap

    """
  expect_ranking(study, "--conditioning 1", expected)
}

test "at most five unshared cycles are listed" with scenarios {
  study = [
    steady_log("a/1.csv", aging, outages: [2, 4, 5]),
    steady_log("a/2.csv", aging, extra: 0.1, outages: [5]),
    steady_log("b/1.csv", aging, extra: -2.0, outages: [5, 6, 7]),
    steady_log("b/2.csv", aging, extra: -1.9, outages: [5, 8, 9]),
  ]

  expected = """
    Normal cycles, up to cycle 10, the last complete one of a/1.csv
    rank  recipe  cells  cycles  efficiency %  loss ppm  ± ppm  scatter  tester
    1     a           2       4       99.3650    6350.0  655.2    635.3    19.9
    2     b           2       4       99.1650    8350.0  655.2    635.3    19.9

    Every recipe can be told from the others.

    Capacity in those cycles
    recipe  mean mAh  fade %/cycle  ± %/cycle
    a       99.36500       -0.1039     0.0001
    b       99.16500       -0.1041     0.0001

    Conditioning cycles, which aren't ranked
    recipe  first efficiency %  lost mAh
    a                    90.00  10.00000
    b                    90.00  10.00000

    Left out
    all cells: cycles 2, 4, 6, 7, 8 and 1 more: not normal in every cell compared
    a/1.csv: cycles 2, 4, 5: samples are missing for longer than --max-gap
    a/2.csv: cycle 5: samples are missing for longer than --max-gap
    b/1.csv: cycles 5, 6, 7: samples are missing for longer than --max-gap
    b/2.csv: cycles 5, 8, 9: samples are missing for longer than --max-gap

    """
  expect_ranking(study, "--conditioning 1", expected)
}

test "the default last cycle moves on until the cells share enough" with scenarios {
  study = [
    steady_log("a/1.csv", aging[..6], outages: [2]),
    steady_log("a/2.csv", aging[..6], extra: 0.1),
    steady_log("a/3.csv", aging[..4], extra: 0.2),
    steady_log("b/1.csv", aging[..6], extra: -2.0, outages: [3]),
    steady_log("b/2.csv", aging[..6], extra: -1.9),
  ]

  expected = """
    Normal cycles, up to cycle 6, the last complete one of a/1.csv
    rank  recipe  cells  cycles  efficiency %  loss ppm  ± ppm  scatter  tester
    1     a           2       6       99.5850    4150.0  655.3    635.3    20.0
    2     b           2       6       99.3850    6150.0  655.2    635.3    19.9

    Every recipe can be told from the others.

    Capacity in those cycles
    recipe  mean mAh  fade %/cycle  ± %/cycle
    a       99.58500       -0.0703     0.0000
    b       99.38500       -0.0705     0.0000

    Conditioning cycles, which aren't ranked
    recipe  first efficiency %  lost mAh
    a                    90.00  10.00000
    b                    90.00  10.00000

    Left out
    all cells: cycles 2, 3: not normal in every cell compared
    a/3.csv: its last complete cycle is 4
    a/1.csv: cycle 2: samples are missing for longer than --max-gap
    b/1.csv: cycle 3: samples are missing for longer than --max-gap

    """
  expect_ranking(study, "--conditioning 1", expected)
}

test "a recipe that isn't ranked can set the default last cycle" with scenarios {
  study = [
    steady_log("a/1.csv", [900.0, 997.0, 998.0, 999.0, 999.0, 999.0]),
    steady_log("a/2.csv", [902.0, 997.0, 997.9, 999.0, 999.0, 999.0]),
    steady_log("b/1.csv", [890.0, 995.0, 996.0, 997.0, 997.0, 997.0]),
    steady_log("b/2.csv", [894.0, 995.0, 995.9, 997.0, 997.0, 997.0]),
    steady_log("c/1.csv", [880.0, 990.0, 990.0]),
    steady_log("c/2.csv", [882.0, 990.0, 990.0, 990.0, 990.0, 990.0], outages: [2, 3]),
  ]

  expected = """
    Normal cycles, up to cycle 3, the last complete one of c/1.csv
    rank  recipe  cells  cycles  efficiency %  loss ppm  ± ppm  scatter  tester
    1     a           2       4       99.7475    2525.0  337.6    317.7    20.0
    2     b           2       4       99.5475    4525.0  337.6    317.7    20.0

    Every recipe can be told from the others.

    Capacity in those cycles
    recipe  mean mAh  fade %/cycle  ± %/cycle
    a       99.74750       -0.0953     0.0637
    b       99.54750       -0.0955     0.0639

    Conditioning cycles, which aren't ranked
    recipe  first efficiency %  lost mAh
    a                    90.10   9.90000
    b                    89.20  10.80000

    Left out
    c: has fewer than 2 cells that can be compared
    c/2.csv: has fewer than 2 normal cycles to compare
    c/2.csv: cycles 2, 3: samples are missing for longer than --max-gap

    """
  expect_ranking(study, "--conditioning 1", expected)
}

test "conditioning takes three cycles by default, so a log that stops in its fifth is left out"
    with scenarios {
  whole = steady_log("a/3.csv", [904.0, 984.0, 995.0, 999.0, 998.0])
  study = [
    steady_log("a/1.csv", [900.0, 980.0, 995.0, 999.0, 998.0]),
    steady_log("a/2.csv", [902.0, 982.0, 995.0, 999.0, 997.9]),
    file(whole.path, whole.contents.trim_suffix("9880,-0.36,3\n9880,0,3\n")),
  ]

  expected = """
    Normal cycles, up to cycle 5, the last complete one of a/1.csv
    rank  recipe  cells  cycles  efficiency %  loss ppm  ± ppm  scatter  tester
    1     a           2       4       99.8475    1525.0  337.6    317.7    20.0

    There's no other recipe to compare it with.

    Capacity in those cycles
    recipe  mean mAh  fade %/cycle  ± %/cycle
    a       99.84750        0.1051     0.0636

    Conditioning cycles, which aren't ranked
    recipe  first efficiency %  lost mAh
    a                    90.10  12.30000

    Left out
    a/3.csv: has fewer than 2 normal cycles to compare
    a/3.csv: cycle 5: the log stops before the discharge is over

    """
  expect_ranking(study, "", expected)
}
