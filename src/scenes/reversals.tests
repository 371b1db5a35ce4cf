// A current that reverses for a moment, and the brief steps that might pass for that.
import server/scenarios
import ./fixtures {
  cycled_log, discharge_seconds, fast_cycle, near_twins, steady_cycle, steady_log,
}
import ./harness { expect_cycles, expect_ranking }

test "a reversal begins no cycle, and pauses the one that it falls in" with scenarios {
  rows = """
    0,-0.5625,4 64,-0.5625,3.75 96,-0.5625,3.5 96,0.5625,3.5 104,0.5625,3.5 104,-0.5625,3.5
    128,-0.5625,3

    128,0.5625,3 192,0.5625,3.25 224,0.5625,3.5 256,0.5625,4 256,-0.5625,4 320,-0.5625,3.75
    352,-0.5625,3.5 376,-0.5625,3

    376,0.5625,3 440,0.5625,3.25 472,0.5625,3.5 504,0.5625,4 504,-0.5625,4 568,-0.5625,3.75
    600,-0.5625,3.5 600,0,3.5 608,0,3.5 608,0.5625,3.5 616,0.5625,3.5 616,0,3.5 624,0,3.5
    624,-0.5625,3.5 648,-0.5625,3

    648,0.5625,3 712,0.5625,3.25 744,0.5625,3.5 744,-0.5625,3.5 808,-0.5625,3.5 808,0.5625,3.5
    840,0.5625,4 840,-0.5625,4 904,-0.5625,3.75 936,-0.5625,3.5 960,-0.5625,3

    960,0.5625,3 1024,0.5625,3.25 1056,0.5625,3.5 1056,-0.5625,3.5 1064,-0.5625,3.5 1064,0.5625,3.5
    1072,0.5625,3.5 1072,-0.5625,3.5 1080,-0.5625,3.5 1080,0.5625,3.5 1112,0.5625,4 1112,-0.5625,4
    1176,-0.5625,3.75 1208,-0.5625,3.5 1232,-0.5625,3

    1232,0.5625,3 1296,0.5625,3.25 1328,0.5625,3.5 1360,0.5625,4 1360,-0.5625,4 1424,-0.5625,3.75
    1456,-0.5625,3.5 1480,-0.5625,3 1480,0,3
    """
  expected = """
    cycle,status,interruption,start_s,in_mah,out_mah,in_mwh,out_mwh,loss_mah,efficiency
    1,conditioning,,128,20,18.75,66.875,69.0625,1.25,0.9375
    2,interrupted,paused,376,21.25,18.75,71.25,69.0625,,
    3,interrupted,paused,648,20,28.75,66.875,104.0625,,
    4,interrupted,paused,960,21.25,21.25,71.25,77.8125,,
    5,normal,,1232,20,18.75,66.875,69.0625,1.25,0.9375

    """
  expect_cycles(rows, "--conditioning 1", expected)
}

test "a step that's longer than --max-gap, or ends at its cutoff, isn't a reversal" with scenarios {
  rows = """
    0,0.5625,3 64,0.5625,3.25 96,0.5625,3.5 128,0.5625,4 128,-0.5625,4 192,-0.5625,3.75
    224,-0.5625,3.5 248,-0.5625,3

    248,0.5625,3 312,0.5625,3.25 344,0.5625,3.5 344,-0.5625,3.5 408,-0.5625,3.5 416,-0.5625,3.5

    416,0.5625,3.5 448,0.5625,4 448,-0.5625,4 512,-0.5625,3.75 544,-0.5625,3.5 568,-0.5625,3

    568,0.5625,3 600,0.5625,4 600,-0.5625,4 624,-0.5625,3

    624,0.5625,3 688,0.5625,3.25 720,0.5625,3.5 752,0.5625,4 752,-0.5625,4 816,-0.5625,3.75
    848,-0.5625,3.5 872,-0.5625,3 872,0.5625,3.25 880,0.5625,3.25 880,-0.5625,3.25 888,-0.5625,3.25

    888,0.5625,3 952,0.5625,3.25 984,0.5625,3.5 1016,0.5625,4 1016,-0.5625,4 1080,-0.5625,3.75
    1112,-0.5625,3.5 1136,-0.5625,3

    1136,0.5625,3 1200,0.5625,3.25 1232,0.5625,3.5 1264,0.5625,4 1264,-0.5625,4 1328,-0.5625,3.75
    1360,-0.5625,3.5 1384,-0.5625,3 1384,0,3
    """
  expected = """
    cycle,status,interruption,start_s,in_mah,out_mah,in_mwh,out_mwh,loss_mah,efficiency
    1,conditioning,,0,20,18.75,66.875,69.0625,1.25,0.9375
    2,interrupted,charge_cutoff,248,15,11.25,48.125,39.375,,
    3,interrupted,unknown_start,416,5,18.75,18.75,69.0625,,
    4,normal,,568,5,3.75,17.5,13.125,1.25,0.75
    5,interrupted,paused,624,21.25,20,70.9375,73.125,,
    6,interrupted,unknown_start,888,20,18.75,66.875,69.0625,,
    7,normal,,1136,20,18.75,66.875,69.0625,1.25,0.9375

    """
  expect_cycles(rows, "--conditioning 1", expected)
}

test "a reversal moves at most half as much as the log's largest step" with scenarios {
  rows = """
    0,0.5625,3 64,0.5625,4 64,-0.5625,4 124,-0.5625,3
    124,0.5625,3 186,0.5625,3.875 186,-0.5625,3.875 244,-0.5625,3
    244,0.5625,3 308,0.5625,4 308,-0.5625,4 368,-0.5625,3

    368,0.5625,3 416,0.5625,3.75 416,-0.5625,3.75 448,-0.5625,3.25
    448,0.5625,3.25 496,0.5625,4 496,-0.5625,4 556,-0.5625,3

    556,0.5625,3 620,0.5625,4 620,-0.5625,4 680,-0.5625,3
    680,0.5625,3 728,0.5625,3.75 728,-0.5625,3.75 761,-0.5625,3.25
    761,0.5625,3.25 810,0.5625,4 810,-0.5625,4 870,-0.5625,3
    870,0.5625,3 934,0.5625,4 934,-0.5625,4 994,-0.5625,3 994,0,3
    """
  expected = """
    cycle,status,interruption,start_s,in_mah,out_mah,in_mwh,out_mwh,loss_mah,efficiency
    1,conditioning,,0,10,9.375,35,32.8125,0.625,0.9375
    2,interrupted,charge_cutoff,124,9.6875,9.0625,33.30078125,31.15234375,,
    3,normal,,244,10,9.375,35,32.8125,0.625,0.9375
    4,interrupted,paused,368,15,14.375,52.5,50.3125,,
    5,normal,,556,10,9.375,35,32.8125,0.625,0.9375
    6,interrupted,charge_cutoff,680,7.5,5.15625,25.3125,18.046875,,
    7,interrupted,unknown_start,761,7.65625,9.375,27.75390625,32.8125,,
    8,normal,,870,10,9.375,35,32.8125,0.625,0.9375

    """
  expect_cycles(rows, "--conditioning 1", expected)
}

fn reversed_in_cycle_2(number: Int, seconds: F64) -> Text {
  reversal = "700,0.36,3.9 700,-0.36,3.9 700.1,-0.36,3.9 700.1,0.36,3.9"
  rows = steady_cycle(seconds)
  if number == 2 { rows.replace("3.7 ", "3.7 {reversal} ") } else { rows }
}

test "a moment's reversed current doesn't part recipes that are alike" with scenarios {
  study = [
    steady_log("a/1.csv", discharge_seconds),
    steady_log("a/2.csv", discharge_seconds, extra: 0.1),
    cycled_log("b/1.csv", discharge_seconds, 0.0, reversed_in_cycle_2),
    cycled_log("b/2.csv", discharge_seconds, 0.1, reversed_in_cycle_2),
  ]

  expected = """
    Normal cycles, up to cycle 6, the last complete one of a/1.csv
    rank  recipe  cells  cycles  efficiency %  loss ppm  ± ppm  scatter  tester
    1=    a           2       8       99.4300    5700.0  655.3    635.3    19.9
    1=    b           2       8       99.4300    5700.0  655.3    635.3    19.9

    Tied at rank 1: a, b

    Capacity in those cycles
    recipe  mean mAh  fade %/cycle  ± %/cycle
    a       99.43000       -0.2323     0.0001
    b       99.43000       -0.2323     0.0001

    Conditioning cycles, which aren't ranked
    recipe  first efficiency %  lost mAh
    a                    90.00  10.00000
    b                    90.00  10.00000

    Left out
    all cells: cycle 2: not normal in every cell compared
    b/1.csv: cycle 2: the charge or the discharge stopped and started again
    b/2.csv: cycle 2: the charge or the discharge stopped and started again

    """
  expect_ranking(study, "--conditioning 1", expected)
}

test "a fast cycle that misses its cutoff doesn't part recipes that are alike" with scenarios {
  seconds = List.filled_by(8, at => 491.0 + F64(at))
  a = near_twins("a", seconds, (_, own) => fast_cycle(own))
  b = near_twins(
    "b",
    seconds,
    (number, own) => fast_cycle(own, if number == 3 { 2.98 } else { 3.0 }),
  )
  expected = """
    Normal cycles, up to cycle 8, the last complete one of a/1.csv
    rank  recipe  cells  cycles  efficiency %  loss ppm  ± ppm  scatter  tester
    1=    a           2      10       99.1190    8810.0  147.0    127.1    19.9
    1=    b           2      10       99.1190    8810.0  147.0    127.1    19.9

    Tied at rank 1: a, b

    Capacity in those cycles
    recipe   mean mAh  fade %/cycle  ± %/cycle
    a       137.66528       -0.2033     0.0000
    b       137.66528       -0.2033     0.0000

    Conditioning cycles, which aren't ranked
    recipe  first efficiency %  lost mAh
    a                    98.20   2.50139
    b                    98.20   2.50139

    Left out
    all cells: cycles 3, 4: not normal in every cell compared
    b/1.csv: cycle 4: the cell may not have started empty
    b/1.csv: cycle 3: the discharge didn't end at --lower
    b/2.csv: cycle 4: the cell may not have started empty
    b/2.csv: cycle 3: the discharge didn't end at --lower

    """
  expect_ranking(a + b, "--conditioning 1", expected)
}
