// The command line, and the example's invoice. The command's other tests are in command/, with a
// file for each subject, and in reopening.tests.
import server/scenarios { CommandResult }
import ./command/driver { bill, run_with_files }
import ./samples { invoice_json, invoice_text, tariff_json }

test "the sample's invoice" with scenarios {
  expect bill() == CommandResult { stdout: invoice_text }
  expect bill(options: "--json") == CommandResult { stdout: invoice_json }
}

test "--help prints a usage that names both files and both options" with scenarios {
  outcome = run_with_files("--help", [])
  expect outcome.exit_code == 0 and outcome.stdout.starts_with("usage: turnaround")
  expect outcome.stdout.contains(each("TARIFF", "VISIT", "--json", "--run"))
}

test "a wrong command line or a missing file exits with 2" with scenarios {
  files = [("tariff.json", tariff_json)]
  expect run_with_files("tariff.json", files).exit_code == 2
  expect run_with_files("tariff.json x", files)
    == CommandResult { exit_code: 2, stderr: "turnaround: \"x\": no such file or folder\n" }
}
