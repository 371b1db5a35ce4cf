// These tests run the real main on a simulated machine.
import server/scenarios { CommandResult, run_command, start_command, write_file }

const one_cycle = """
  time_s,current_a,voltage_v
  0,0,3
  36,0,3
  36,1,3
  108,1,4
  108,-1,4
  144,-1,3
  144,0,3.25
  180,0,3.25
  """

fn with_tool(scene: fn()) {
  scenarios.run(main, autostart: false, files: [("cell.csv", one_cycle)], scene)
}

test "steps lists a log's steps" with scenarios {
  expected = """
    step,kind,start_s,end_s,intervals,charge_mah,energy_mwh,end_a,end_v
    1,rest,0,36,1,0,0,0,3
    2,charge,36,108,2,20,70,1,4
    3,discharge,108,144,2,-10,-35,-1,3
    4,rest,144,180,2,0,0,0,3.25

    """
  with_tool(() => {
    expect run_command("steps cell.csv") == CommandResult { stdout: expected }
    expect run_command("steps cell.csv --max-gap 60").stdout.contains("3,gap,36,108,1,0,0,1,4\n")
    expect run_command("steps cell.csv --rest-current 1").stdout.lines().size == 2
  })
}

test "cycles lists each cycle, and gives no efficiency for an interrupted one" with scenarios {
  expected = """
    cycle,status,interruption,start_s,in_mah,out_mah,in_mwh,out_mwh,loss_mah,efficiency
    1,conditioning,,36,20,10,70,35,10,0.5
    2,normal,,180,40,30,140,105,10,0.75
    3,interrupted,unfinished,432,10,0,32.5,0,,

    """
  with_tool(() => {
    write_file("three.csv", "{one_cycle}\n180,1,3\n324,1,4\n324,-1,4\n432,-1,3\n432,1,3\n468,1,3.5")
    command = "cycles three.csv --lower 3 --upper 4 --conditioning 1"
    expect run_command(command) == CommandResult { stdout: expected }
    expect run_command("{command} --taper 0.5").stdout.contains("2,interrupted,charge_cutoff,")
  })
}

test "a protocol that makes no sense is refused" with scenarios {
  with_tool(() => {
    for options in [
      "--lower 3",
      "--lower 4 --upper 3",
      "--lower 3 --upper 4 --margin 0.5",
      "--lower 3 --upper 4 --conditioning 0",
    ] {
      expect run_command("cycles cell.csv {options}").exit_code == 2
    }
  })
}

test "a damaged log exits with 1, and one that can't be read with 2" with scenarios {
  with_tool(() => {
    write_file("bad.csv", "{one_cycle}\n181,0")
    damaged = "cycleff: bad.csv: line 10: expected 3 fields, but found 2\n"
    expect run_command("steps bad.csv") == CommandResult { exit_code: 1, stderr: damaged }
    expect run_command("steps x")
      == CommandResult { exit_code: 2, stderr: "cycleff: \"x\": no such file or folder\n" }
    expect run_command("steps cell.csv --max-gap=-1").exit_code == 2
    expect run_command("steps cell.csv --max-gap nan").exit_code == 2
  })
}

test "a reader that goes away ends the tool with 141" with scenarios {
  with_tool(() => {
    process = start_command("steps cell.csv")
    process.close_output()
    expect process.wait_for_exit(1m) == 141
  })
}
