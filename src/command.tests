// Lets the tests of any subject run the real command, on a simulated machine.
import server/scenarios { CommandResult, run_command }
import ./main

pub const short_log = "time,lat,lon,alt\n0,47,8,900\n4,47.001,8,896\n8,47.002,8,892\n"

// The machine has `short_log` in the file "in".
pub fn with_tool(scene: fn()) {
  scenarios.run(main.main, autostart: false, files: [("in", short_log)], scene)
}

// Pipes a log into `glider report`, and checks all that's printed.
pub fn expect_report(logged: Str, options: Str, expected: Str, warnings: Str = "") {
  with_tool(() => {
    expect run_command("report - {options}", input: logged)
      == CommandResult { stdout: expected, stderr: warnings }
  })
}
