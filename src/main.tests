// These tests run the real main on a simulated machine.
import server/scenarios { CommandResult, run_command }

// At 1,000 rpm, pressure is 300 + 0.1 Q - 0.00005 Q², and power is 200 + 0.05 Q.
const hump = """
  rpm,flow_m3h,pressure_pa,power_w
  1000,0,300,200
  1000,1000,350,250
  1000,2000,300,300
  1000,3000,150,350
  """

fn with_tool(scene: fn()) {
  files = [("hump.csv", hump), ("bad.csv", "rpm,flow_m3h,pressure_pa,power_w\n900,-5,10,3\n")]
  scenarios.run(main, autostart: false, files: files.map(x => (x.0, x.1.bytes)), scene)
}

fn refused(message: Str) -> CommandResult {
  CommandResult { exit_code: 2, stderr: "fancurves: {message}\n" }
}

test "the readings are counted" with scenarios {
  with_tool(() => {
    expect run_command("hump.csv") == CommandResult { stdout: "4 readings at 1000 rpm\n" }
  })
}

test "a file that's missing or wrong is named" with scenarios {
  with_tool(() => {
    expect run_command("x.csv") == refused("x.csv: no such file or folder")
    expect run_command("bad.csv")
      == refused("bad.csv: flow_m3h: must be 0, or from 0.000001 to 1,000,000,000, on line 2")
  })
}
