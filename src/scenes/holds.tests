// Voltage holds, and the tapers that they have to fall to.
import server/scenarios
import ./fixtures {
  cycled_log, discharge_seconds, near_twins, rested_cycle, steady_charge, steady_discharge,
}
import ./harness { expect_cycles, expect_ranking }

test "a discharge that misses --discharge-taper is treated as one that missed --lower"
    with scenarios {
  rows = """
    0,0.5625,3 64,0.5625,3.25 96,0.5625,3.5 128,0.5625,4 128,-0.5625,4 192,-0.5625,3.75
    224,-0.5625,3.5 232,-0.5625,3 264,-0.125,3

    264,0.5625,3 328,0.5625,3.25 360,0.5625,3.5 392,0.5625,4 392,-0.5625,4 456,-0.5625,3.75
    488,-0.5625,3.5 496,-0.5625,3 528,-0.28125,3

    528,0.5625,3 592,0.5625,3.25 624,0.5625,3.5 656,0.5625,4 656,-0.5625,4 720,-0.5625,3.75
    752,-0.5625,3.5 760,-0.5625,3 792,-0.0625,3

    792,0.5625,3 856,0.5625,3.25 888,0.5625,3.5 920,0.5625,4 920,-0.5625,4 984,-0.5625,3.75
    1016,-0.5625,3.5 1024,-0.5625,3 1056,-0.125,3 1056,0,3
    """
  expected = """
    cycle,status,interruption,start_s,in_mah,out_mah,in_mwh,out_mwh,loss_mah,efficiency
    1,conditioning,,0,20,19.305555555555554,66.875,70.10416666666667,0.6944444444444444,0.9652777777777778
    2,interrupted,discharge_cutoff,264,20,20,66.875,72.1875,,
    3,interrupted,unknown_start,528,20,19.02777777777778,66.875,69.27083333333333,,
    4,normal,,792,20,19.305555555555554,66.875,70.10416666666667,0.6944444444444444,0.9652777777777778

    """
  expect_cycles(rows, "--conditioning 1 --discharge-taper 0.125", expected)
}

test "both of a charge's last samples need to be within --taper, if its rate changed in a second"
    with scenarios {
  rows = """
    0,0.5625,3 48,0.5625,4 80,0.125,4 80,-0.5625,4 140,-0.5625,3

    140,0.5625,3 188,0.5625,4 220,0.125,4 220.25,0.03125,4 220.25,-0.5625,4 280.25,-0.5625,3

    280.25,0.5625,3 328.25,0.5625,4 344.25,0.25,4 344.5,0.03125,4 344.5,-0.5625,4 400.5,-0.5625,3

    400.5,0.5625,3 448.5,0.5625,4 464.5,0.25,4 465.5,0.03125,4 465.5,-0.5625,4 521.5,-0.5625,3

    521.5,0.5625,3 569.5,0.5625,4 585.5,0.25,4 587.5,0.03125,4 587.5,-0.5625,4 643.5,-0.5625,3

    643.5,0.5625,3 691.5,0.5625,4 723.5,0.15625,4 724,0.125,4 724,-0.5625,4 784,-0.5625,3 784,0,3
    """
  expected = """
    cycle,status,interruption,start_s,in_mah,out_mah,in_mwh,out_mwh,loss_mah,efficiency
    1,conditioning,,0,10.555555555555555,9.375,38.47222222222222,32.8125,1.1805555555555556,0.8881578947368421
    2,normal,,140,10.560980902777777,9.375,38.49392361111111,32.8125,1.1859809027777777,0.8877016336175897
    3,interrupted,charge_cutoff,280.25,9.315321180555555,8.75,33.51128472222222,30.625,,
    4,interrupted,charge_cutoff,400.5,9.344618055555555,8.75,33.62847222222222,30.625,,
    5,normal,,521.5,9.383680555555555,8.75,33.78472222222222,30.625,0.6336805555555556,0.9324699352451434
    6,normal,,643.5,10.713975694444445,9.375,39.10590277777778,32.8125,1.3389756944444444,0.8750253190196475

    """
  expect_cycles(rows, "--conditioning 1 --taper 0.125", expected)
}

// The discharge ends by holding 3 V while its current falls to 0.2 A, unless that's cut short.
fn held_cycle(seconds: F64, is_cut_short: Bool) -> Text {
  from = 975.0 + seconds
  end = if is_cut_short {
    "{from + 10.0},0,3.1 {from + 30.0},0,3.1"
  } else {
    "{from + 20.0},-0.24,3 {from + 30.0},-0.2,3"
  }

  "{steady_charge} {steady_discharge(1000.0, seconds - 25.0)} {from + 10.0},-0.3,3 {end}"
}

test "a discharge's hold that was cut short doesn't part recipes that are alike" with scenarios {
  study = [
    cycled_log("a/1.csv", discharge_seconds, 0.0, (_, seconds) => held_cycle(seconds, false)),
    cycled_log("a/2.csv", discharge_seconds, 0.1, (_, seconds) => held_cycle(seconds, false)),
    cycled_log(
      "b/1.csv",
      discharge_seconds,
      0.0,
      (cycle, seconds) => held_cycle(seconds, cycle == 3),
    ),
    cycled_log(
      "b/2.csv",
      discharge_seconds,
      0.1,
      (cycle, seconds) => held_cycle(seconds, cycle == 3),
    ),
  ]

  expected = """
    Normal cycles, up to cycle 6, the last complete one of a/1.csv
    rank  recipe  cells  cycles  efficiency %  loss ppm  ± ppm  scatter  tester
    1=    a           2       6       98.8828   11172.2  655.2    635.3    19.9
    1=    b           2       6       98.8828   11172.2  655.2    635.3    19.9

    Tied at rank 1: a, b

    Capacity in those cycles
    recipe  mean mAh  fade %/cycle  ± %/cycle
    a       98.88278       -0.4602     0.0003
    b       98.88278       -0.4602     0.0003

    Conditioning cycles, which aren't ranked
    recipe  first efficiency %  lost mAh
    a                    89.78  10.22222
    b                    89.78  10.22222

    Left out
    all cells: cycles 3, 4: not normal in every cell compared
    b/1.csv: cycle 4: the cell may not have started empty
    b/1.csv: cycle 3: the discharge didn't end at --lower and --discharge-taper
    b/2.csv: cycle 4: the cell may not have started empty
    b/2.csv: cycle 3: the discharge didn't end at --lower and --discharge-taper

    """
  expect_ranking(study, "--conditioning 1 --discharge-taper 0.2", expected)
}

// The discharge ends by holding 3 V while its current falls to 0.1 A. If that's cut short, it stops
// at 0.5 A, and one sample catches the current as it shuts off.
fn tapered_cycle(seconds: F64, is_cut_short: Bool) -> Text {
  start = 560.0 + seconds
  falls = if is_cut_short { 25 } else { 45 }
  hold =
    List.filled_by(falls + 1, at => "{start + 4.0 * F64(at)},{F64(at - 50) / 50.0},3").join(" ")
  end = start + 4.0 * F64(falls)
  if not is_cut_short { return rested_cycle(hold, end) }
  rested_cycle("{hold} {end + 0.01},-0.02,3.005", end + 0.01)
}

test "a hold that was cut short doesn't count, though a sample catches it shutting off"
    with scenarios {
  a = near_twins("a", [389.0; 4], (_, seconds) => tapered_cycle(seconds, false))
  b = near_twins("b", [389.0; 4], (number, seconds) => tapered_cycle(seconds, number == 4))
  expected = """
    Normal cycles, up to cycle 3, the last complete one of b/1.csv
    rank  recipe  cells  cycles  efficiency %  loss ppm  ± ppm  scatter  tester
    1=    a           2       4       97.5990   24010.0  146.8    127.1    19.8
    1=    b           2       4       97.5990   24010.0  146.8    127.1    19.8

    Tied at rank 1: a, b

    Capacity in those cycles
    recipe   mean mAh  fade %/cycle  ± %/cycle
    a       135.55417        0.0000     0.0000
    b       135.55417        0.0000     0.0000

    Conditioning cycles, which aren't ranked
    recipe  first efficiency %  lost mAh
    a                    97.60   3.33472
    b                    97.60   3.33472

    Left out
    b/1.csv: cycle 4: the discharge didn't end at --lower and --discharge-taper
    b/2.csv: cycle 4: the discharge didn't end at --lower and --discharge-taper

    """
  expect_ranking(a + b, "--conditioning 1 --discharge-taper 0.1", expected)
}
