// Testers' own exports, and the formats file that describes them.
import file_details
import server/scenarios { run_command, write_file }
import ./fixtures { milliamp_tester, one_cycle, rank_steady, steady_export, steady_log, two_pairs }
import ./harness { expect_with_formats, file, in_study, printed, refused, with_files }

const testers = """
  # The lab's testers
  [bench-1]
  time = Run Time (h)
  time_unit = h
  current = I/mA
  current_unit = mA
  voltage = Ewe/V
  voltage_unit = V
  separator = tab

  [bench-2]
  time = Total Time
  time_unit = clock
  current = Current(uA)
  current_unit = uA
  voltage = Voltage(mV)
  voltage_unit = mV
  separator = semicolon
  decimal = comma
  charge = negative
  extension = txt

  [bench-3]
  time = Minutes
  time_unit = min
  voltage = Volts
  voltage_unit = V
  current = Amps
  current_unit = A
  charge = negative

  """

test "an export is read below its preamble, and its hours convert exactly" with scenarios {
  contents = """
    Export of channel 7\r
    Cell: 2" pouch, 25 °C\r
    Plotted:\tRun Time (h)\tEwe/V\r
    \r
    Step\trun time (h)\tEwe/V\tNote\t"I/mA"\r
    1\t0\t3\t\t500\r
    1\t0.07\t4\ta, b\t5.0E+02\r
    2\t0.14\t4\t\t0\r
    3\t0.27\t3.5\t\t-250\r
    3\t0.28\t3\t\t-250\r

    """
  expected = """
    step,kind,start_s,end_s,intervals,charge_mah,energy_mwh,end_a,end_v
    1,charge,0,252,1,35,122.5,0.5,4
    2,rest,252,504,1,0,0,0,4
    3,discharge,504,1008,2,-35,-121.875,-0.25,3

    """
  expect_with_formats(testers, [file("log.csv", contents)], "steps log.csv", printed(expected))
}

const clocked = """
  Barcode;A-17
  Record;Total Time;Current(uA);Voltage(mV)
  1;99:58:20;-125000,0;3000,0
  2;99:59:24;-125000,0;4000,0
  3;99:59:24;125000,0;4000,0
  4;100:00:24,5;125000,0;3000,0
  5;100:00:24,5;-125000,0;3000,0
  6;100:01:28,5;-125000,0;4000,0
  7;100:01:28,5;125000,0;4000,0
  8;100:02:32,25;125000,0;3000,0
  9;100:02:40,25;0,0;3250,0

  """

const list_cycles = "--lower 3 --upper 4 --max-gap 64 --conditioning 1"

test "an export may have clock times, decimal commas and a negative charge" with scenarios {
  expected = """
    cycle,status,interruption,start_s,in_mah,out_mah,in_mwh,out_mwh,loss_mah,efficiency
    1,conditioning,,359900,2.2222222222222223,2.100694444444444,7.777777777777778,7.352430555555555,0.12152777777777778,0.9453125
    2,normal,,360024.5,2.2222222222222223,2.2135416666666665,7.777777777777778,7.747395833333333,0.008680555555555556,0.99609375

    """
  log = file("log.txt", clocked)
  expect_with_formats(testers, [log], "cycles log.txt {list_cycles}", printed(expected))
}

test "a point among decimal commas is damage, named by the file's line and the format's column"
    with scenarios {
  contents = clocked.replace("2;99:59:24;-125000,0;4000,0", "2;99:59:24;-125000,0;4.000")
  expected = refused(1, "log.txt: line 4: Voltage(mV) isn't a number")
  expect_with_formats(testers, [file("log.txt", contents)], "steps log.txt", expected)
}

test "with a negative charge, a last current with no minus sign may be cut short" with scenarios {
  start = "Minutes,Volts,Amps\n0,3,-0.025\n1,4,-0.025\n1,4,0.025\n1.5,3.005,0.025\n1.75,3,"
  command = "cycles log.csv {list_cycles}"
  expected = refused(1, "log.csv: line 6: Amps may be cut short: if it's whole, add a newline")
  for last in ["0.0", "0", "+0."] {
    expect_with_formats(testers, [file("log.csv", "{start}{last}")], command, expected)
  }

  with_files([file("testers.ini", testers)], () => {
    for whole in ["0.0\n", "-0.0"] {
      write_file("log.csv", "{start}{whole}")
      expect run_command("{command} --formats testers.ini").stdout.contains("1,conditioning,")
    }
  })
}

const seconds_log = """
  time_s,current_a,voltage_v
  0,0.00013,3
  36000,0.00013,4.2
  36000,-0.00013,4.2
  68400,-0.00013,3
  68400,0.00013,3
  104400,0.00013,4.2
  104400,-0.00013,4.2
  140364,-0.00013,3
  140364,0.00013,3
  176364,0.00013,4.2
  176364,-0.00013,4.2
  212328,-0.00013,3
  212328,0,3

  """

const hours_log = """
  Channel 7
  Run Time (h)\tI/mA\tEwe/V
  0\t0.13\t3
  10\t0.13\t4.2
  10\t-0.13\t4.2
  19\t-0.13\t3
  19\t0.13\t3
  29\t0.13\t4.2
  29\t-0.13\t4.2
  38.99\t-0.13\t3
  38.99\t0.13\t3
  48.99\t0.13\t4.2
  48.99\t-0.13\t4.2
  58.98\t-0.13\t3
  58.98\t0\t3

  """

const clock_log = """
  Barcode;A-17
  Record;Total Time;Current(uA);Voltage(mV)
  1;0:00:00;-130,0;3000,0
  2;10:00:00;-130,0;4200,0
  3;10:00:00;130,0;4200,0
  4;19:00:00;130,0;3000,0
  5;19:00:00;-130,0;3000,0
  6;29:00:00;-130,0;4200,0
  7;29:00:00;130,0;4200,0
  8;38:59:24;130,0;3000,0
  9;38:59:24;-130,0;3000,0
  10;48:59:24;-130,0;4200,0
  11;48:59:24;130,0;4200,0
  12;58:58:48;130,0;3000,0
  13;58:58:48;0,0;3000,0

  """

const minutes_log = """
  Minutes,Volts,Amps
  0,3,-0.00013
  600,4.2,-0.00013
  600,4.2,0.00013
  1140,3,0.00013
  1140,3,-0.00013
  1740,4.2,-0.00013
  1740,4.2,0.00013
  2339.4,3,0.00013
  2339.4,3,-0.00013
  2939.4,4.2,-0.00013
  2939.4,4.2,0.00013
  3538.74,3,0.00013
  3538.74,3,0

  """

test "a header that fits two formats is refused" with scenarios {
  fourth = """

    [bench-4]
    time = Run Time (h)
    time_unit = h
    current = I/mA
    current_unit = A
    voltage = Ewe/V
    voltage_unit = V
    separator = tab

    """
  log = file("log.csv", hours_log)
  expected = refused(1, "log.csv: line 2: the header fits both bench-1 and bench-4")
  expect_with_formats("{testers}{fourth}", [log], "steps log.csv", expected)
}

test "a formats file that's mistaken or missing exits with 2, even if no log needs it"
    with scenarios {
  log = file("log.csv", seconds_log)
  expected = refused(2, "testers.ini: line 11: [bench-2] has no current_unit")
  expect_with_formats(testers.replace("current_unit = uA\n", ""), [log], "steps log.csv", expected)
  with_files([file("cell.csv", one_cycle)], () => {
    expect run_command("steps cell.csv --formats x") == refused(2, "\"x\": no such file or folder")
  })
}

const rank_exports = "rank study --lower 3 --upper 4.2 --max-gap 36000 --conditioning 1"
  + " --taper 0.00013 --gain-error 10 --offset-error 0"

test "a study may mix formats, even within a recipe" with scenarios {
  poorer = hours_log.replace(".99", ".95").replace("58.98", "58.9")
  study = [
    in_study("a/1.csv", seconds_log),
    in_study("a/2.csv", hours_log.replace("58.98", "58.979")),
    in_study("a/notes.md", "Filled on Monday.\n"),
    in_study("b/1.TXT", clock_log),
    in_study("b/2.csv", minutes_log),
    in_study("c/1.csv", poorer),
    in_study("c/1.txt", poorer),
    in_study("c/2.txt", clock_log.replace("59:24", "57:00").replace("58:48", "53:56,4")),
  ]
  expected = """
    Normal cycles, up to cycle 3, the last complete one of a/1.csv
    rank  recipe  cells  cycles  efficiency %  loss ppm  ± ppm  scatter  tester
    1=    a           2       4       99.8975    1025.0  337.6    317.7    20.0
    1=    b           2       4       99.8975    1025.0  337.6    317.7    20.0
    2     c           2       4       99.4975    5025.0  337.6    317.7    19.9

    Tied at rank 1: a, b

    Capacity in those cycles
    recipe  mean mAh  fade %/cycle  ± %/cycle
    a        1.29867        0.0050     0.0636
    b        1.29867        0.0050     0.0636
    c        1.29347        0.0050     0.0639

    Conditioning cycles, which aren't ranked
    recipe  first efficiency %  lost mAh
    a                    90.00   0.13000
    b                    90.00   0.13000
    c                    90.00   0.13000

    Left out
    a/notes.md: isn't a log in a recipe's folder
    c/1.txt: has the same contents as c/1.csv

    """
  expect_with_formats(testers, study, rank_exports, printed(expected))
}

test "links have the same rules under any log's extension, and other files are listed"
    with scenarios {
  left_out = """
    a/1.txt: is the same file as a/1.csv
    a/txt: isn't a log in a recipe's folder
    stray.txt: isn't a log in a recipe's folder

    """
  command = "{rank_exports} --formats testers.ini"
  with_files([file("cell.csv", one_cycle)], () => {
    write_file("testers.ini", testers)
    for name in ["a/1.csv", "a/txt", "stray.txt"] { write_file("study/{name}", clock_log) }
    file_details.make_symlink("1.csv", "study/a/1.txt")
    expect run_command(command).stdout.ends_with(left_out)

    file_details.make_symlink("../../cell.csv", "study/a/2.txt")
    expect run_command(command) == refused(2, "a/2.txt: is a link that leads out of its folder")
  })
}

test "an export beside its rewritten log stops the ranking" with scenarios {
  poorer = seconds_log.replace("364", "220")
  study = [
    in_study("a/1.csv", seconds_log),
    in_study("a/1.txt", clock_log),
    in_study("b/1.csv", poorer.replace("212328", "212040")),
    in_study("b/2.csv", poorer.replace("212328", "212036.4")),
  ]
  expect_with_formats(
    testers,
    study,
    rank_exports,
    refused(1, "a/1.txt: may be the same cell as a/1.csv"),
  )
}

test "logs may be one cell only in one recipe, and if just their extensions differ" with scenarios {
  (first, second, is_refused) = each(
    ("a/1.TXT", "a/1.csv", true),
    ("a/1.5.CSV", "a/1.5.txt", true),
    ("a/1.CSV", "a/1.csv", false),
    ("a/A.csv", "a/a.txt", false),
    ("a/1.csv", "a/1.csv.txt", false),
    ("a/1.csv", "a/1.md", false),
    ("a/1.csv", "b/1.txt", false),
  )
  with_files([file("testers.ini", testers)], () => {
    write_file("study/{first}", seconds_log)
    write_file("study/{second}", clock_log)
    ranked = run_command("{rank_exports} --formats testers.ini")
    if is_refused {
      expect ranked == refused(1, "{second}: may be the same cell as {first}")
    } else {
      expect ranked.exit_code == 0
    }
  })
}

test "a copy under an earlier name doesn't hide that two logs may be one cell" with scenarios {
  study = two_pairs() + [
    steady_log("a/0.csv", [900.0, 999.0, 999.0]),
    steady_export("a/1.txt", [900.0, 999.0, 999.0, 999.0]),
  ]
  expected = refused(1, "a/1.txt: may be the same cell as a/1.csv")
  expect_with_formats(milliamp_tester, study, rank_steady, expected)
}
