// Lets the tests of any subject check a whole report, as the pilot would get it.
import server/scenarios { CommandResult, run_command }
import ./main

// Pipes a log into `glider report` on a simulated machine.
pub fn expect_report(logged: Str, options: Str, expected: Str, warnings: Str = "") {
  scenarios.run(main.main, autostart: false, () => {
    expect run_command("report - {options}", input: logged)
      == CommandResult { stdout: expected, stderr: warnings }
  })
}
