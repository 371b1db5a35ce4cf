// The commands that list one log, and how they fail. The other tests of the whole program are in
// scenes/, by subject.
import server/scenarios { run_command, start_command, write_file }
import ./scenes/fixtures { bench_study, one_cycle }
import ./scenes/harness { expect_cycles, expect_result, file, printed, refused, with_files }

test "steps lists a log's steps" with scenarios {
  expected = """
    step,kind,start_s,end_s,intervals,charge_mah,energy_mwh,end_a,end_v
    1,rest,0,36,1,0,0,0,3
    2,charge,36,108,2,20,70,1,4
    3,discharge,108,144,2,-10,-35,-1,3
    4,rest,144,180,2,0,0,0,3.25

    """
  with_files([file("cell.csv", one_cycle)], () => {
    expect run_command("steps cell.csv") == printed(expected)
    expect run_command("steps cell.csv --max-gap 60").stdout.contains("3,gap,36,108,1,0,0,1,4\n")
    expect run_command("steps cell.csv --rest-current 1").stdout.lines().size == 2
  })
}

test "steps reads a spreadsheet's CSV, joins gaps in a row, and lists what flows in a rest"
    with scenarios {
  contents = """
    \u{feff}Voltage_V,note,"Time_s",current_a\r
    3,"a, b",0,0.5625\r
    3.5,"a, b",64,0.5625\r
    3.75,"a, b",129,0.5625\r
    3.75,"a, b",200,0.5625\r
    \r
    4,"a, b",232,0.5625\r
    4,"a, b",240,0.125\r
    4,"a, b",248,-0.0625\r
    3.5,"a, b",256,-0.5625\r
    3,"a, b",320,-0.5625\r

    """
  expected = """
    step,kind,start_s,end_s,intervals,charge_mah,energy_mwh,end_a,end_v
    1,charge,0,64,1,10,32.5,0.5625,3.5
    2,gap,64,200,2,0,0,0.5625,3.75
    3,charge,200,232,1,5,19.375,0.5625,4
    4,rest,232,248,2,0.3472222222222222,1.3888888888888888,-0.0625,4
    5,discharge,248,320,2,-11.25,-36.875,-0.5625,3

    """
  command = "steps log.csv --max-gap 64 --rest-current 0.125"
  expect_result([file("log.csv", contents)], command, printed(expected))
}

test "cycles lists each cycle, and gives no efficiency for an interrupted one" with scenarios {
  expected = """
    cycle,status,interruption,start_s,in_mah,out_mah,in_mwh,out_mwh,loss_mah,efficiency
    1,conditioning,,36,20,10,70,35,10,0.5
    2,normal,,180,40,30,140,105,10,0.75
    3,interrupted,unfinished,432,10,0,32.5,0,,

    """
  with_files([], () => {
    write_file("three.csv", "{one_cycle}\n180,1,3\n324,1,4\n324,-1,4\n432,-1,3\n432,1,3\n468,1,3.5")
    command = "cycles three.csv --max-gap 600 --lower 3 --upper 4 --conditioning 1"
    expect run_command(command) == printed(expected)
    expect run_command("{command} --taper 0.5").stdout.contains("2,interrupted,charge_cutoff,")
  })
}

test "cycles allows a miss of --margin, and gives the reason for each interruption" with scenarios {
  rows = """
    0,0.5625,3 64,0.5625,4 64,-0.5625,4 124,-0.5625,3
    124,0.5625,3 188,0.5625,3.875 188,-0.5625,3.875 250,-0.5625,3
    250,0.5625,3 314,0.5625,3.75 314,-0.5625,3.75 374,-0.5625,3
    374,0.5625,3 439,0.5625,4 439,-0.5625,4 499,-0.5625,3
    499,0.5625,3 499,0.5625,4 499,-0.5625,4 507,-0.5625,3
    507,0.5625,3 571,0.5625,4.125 571,-0.5625,4.125 634,-0.5625,3
    634,0.5625,3 698,0.5625,4 698,-0.5625,4 758,-0.5625,3
    """
  expected = """
    cycle,status,interruption,start_s,in_mah,out_mah,in_mwh,out_mwh,loss_mah,efficiency
    1,conditioning,,0,10,9.375,35,32.8125,0.625,0.9375
    2,normal,,124,10,9.6875,34.375,33.30078125,0.3125,0.96875
    3,interrupted,charge_cutoff,250,10,9.375,33.75,31.640625,,
    4,interrupted,gap,374,0,9.375,0,32.8125,,
    5,interrupted,no_flow,499,0,1.25,0,4.375,,
    6,normal,,507,10,9.84375,35.625,35.068359375,0.15625,0.984375
    7,interrupted,unfinished,634,10,9.375,35,32.8125,,

    """
  expect_cycles(rows, "--margin 0.125 --conditioning 1", expected)
}

test "a wait of exactly --max-gap isn't a gap, and a miss of exactly --margin is allowed"
    with scenarios {
  header = "time_s,current_a,voltage_v\n"
  with_files([], () => {
    write_file("gap.csv", "{header}6.1,1,3\n16.1,1,4.2\n16.1,-1,4.2\n25,-1,2.8\n25,0,3\n")
    write_file("margin.csv", "{header}0,1,3\n10,1,4.2\n10,-1,4.2\n19,-1,2.81\n19,0,3\n")
    listed = run_command("cycles {each("gap", "margin")}.csv --max-gap 10 --lower 2.8 --upper 4.2")
    expect listed.stdout.contains("\n1,conditioning,")
  })
}

test "a protocol that makes no sense is refused" with scenarios {
  with_files([file("cell.csv", one_cycle)], () => {
    expect run_command("cycles cell.csv --max-gap 600 --lower 3 --upper 4").exit_code == 0
    expect run_command("cycles cell.csv --lower 3 --upper 4").exit_code == 2
    for options in [
      "--lower 3",
      "--lower 4 --upper 3",
      "--lower 3 --upper 4 --margin 0.5",
      "--lower 3 --upper 4 --conditioning 0",
      "--lower 3 --upper 4 --discharge-taper=-0.1",
      "--lower 3 --upper 4 --discharge-taper 2e15",
    ] {
      expect run_command("cycles cell.csv --max-gap 600 {options}").exit_code == 2
    }
  })
}

test "a damaged log exits with 1, and one that can't be read with 2" with scenarios {
  with_files([file("cell.csv", one_cycle)], () => {
    write_file("bad.csv", "{one_cycle}\n181,0")
    expect run_command("steps bad.csv")
      == refused(1, "bad.csv: line 10: expected 3 fields, but found 2")
    expect run_command("steps x") == refused(2, "\"x\": no such file or folder")
    expect run_command("steps cell.csv --max-gap=-1").exit_code == 2
    expect run_command("steps cell.csv --max-gap nan").exit_code == 2
  })
}

test "a folder that's given as a log is called a folder" with scenarios {
  with_files(bench_study(), () => {
    expect run_command("steps study/base") == refused(2, "\"study/base\": it's a folder")
  })
}

test "a log whose lines end in CR alone is refused, and isn't taken for an empty one"
    with scenarios {
  log = file("mac.csv", "time_s,current_a,voltage_v,celsius\r0,1,3,25\r36,1,4,25\r")
  expected = refused(1, "mac.csv: line 1: it ends in CR alone, and not in LF or CR LF")
  expect_result([log], "steps mac.csv", expected)
}

test "a discharge whose last current is cut to -0.0 doesn't pass for a finished one"
    with scenarios {
  start = "time_s,voltage_v,current_a\n0,3,0.001\n100,4,0.001\n100,4,-0.001\n190,3.009,-0.001\n"
  command = "cycles cut.csv --max-gap 600 --lower 3 --upper 4"
  with_files([], () => {
    write_file("cut.csv", "{start}191,3.008,-0.001")
    expect run_command(command).stdout.contains("1,interrupted,unfinished,")

    write_file("cut.csv", "{start}191,3.008,-0.0")
    expect run_command(command)
      == refused(1, "cut.csv: line 6: current_a may be cut short: if it's whole, add a newline")

    for whole in ["-0.0\n", "0.0", "-0.0\n192,3.1,-0.0"] {
      write_file("cut.csv", "{start}191,3.008,{whole}")
      expect run_command(command).stdout.contains("1,conditioning,")
    }
  })
}

test "a reader that goes away ends the tool with 141" with scenarios {
  with_files([file("cell.csv", one_cycle)], () => {
    process = start_command("steps cell.csv")
    process.close_output()
    expect process.wait_for_exit(1m) == 141
  })
}
