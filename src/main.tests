// Runs the real main on a simulated machine. Only the command line is tested here. scenes/ has the
// other tests by subject, and the helpers that they share in office.tests and setups.tests.
import server/scenarios { CommandResult, run_command }
import ./scenes/office { back_up, save }
import ./scenes/setups { with_gone_report }

pub fn with_empty_store(scene: fn()) {
  scenarios.run(main, autostart: false, () => {
    expect run_command("init store") == CommandResult {}
    scene()
  })
}

// Runs a command on a store with a flagged letter and a gone report, and then asks for the plan.
fn results_of(command: Str) -> List<CommandResult> {
  var results = List<CommandResult>()
  with_gone_report(2, () => {
    save("rent.txt", "")
    _ = back_up()
    results = [run_command(command), run_command("plan store")]
  })

  results
}

test "a leading ./ doesn't hide a gone folder or a file's history" with scenarios {
  with_gone_report(2, () => {
    expect run_command("plan store --undelete ./work").stdout.lines().first()
      == "restore as of backup 2: 1 up to date, 0 rolled back, 1 undeleted"
    expect run_command("history store ./rent.txt").exit_code == 0
  })
}

test "wherever a FILE or a PLACE is given, a leading ./ changes nothing" with scenarios {
  set_time_limit(120s)
  command = each(
    "history store NAME",
    "accept store NAME",
    "forget store NAME",
    "plan store --pick NAME 1",
    "plan store --undelete NAME",
    "plan store --only NAME",
    "restore store --to new --undelete NAME --only NAME --pick work/report.docx 1",
    "restore store --to new --only rent.txt --pick NAME 1",
  )
  (dotted, plain) = each(
    ("./rent.txt", "rent.txt"),
    ("./work/", "work/"),
    ("././work/report.docx", "work/report.docx"),
    ("./", "."),
  )
  expect results_of(command.replace("NAME", dotted)) == results_of(command.replace("NAME", plain))
}
