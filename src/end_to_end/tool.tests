// Runs the real main on a simulated machine, for main.tests and the tests in this folder.
import server/scenarios { CommandResult, run_command, write_file }
import ../main

const library: Str = embed "../../examples/library.txt"
const reports = embed "reports/"

// The machine starts with library.txt on its disk.
pub fn with_tool(scene: fn()) {
  scenarios.run(main.main, autostart: false, files: [("library.txt", library)], scene)
}

// Runs the tool on campaign.txt and gifts.csv.
pub fn run_with_list(campaign: Str, list: Str, options: Str = "") -> CommandResult {
  write_file("campaign.txt", campaign)
  write_file("gifts.csv", list)
  run_command("campaign.txt --gifts gifts.csv {options}")
}

// A run that succeeds, and prints just what reports/NAME.out has. A test spells out the lines that
// it's about, and compares the whole report with this.
pub fn saved_report(name: Str) -> CommandResult {
  file = reports.first_where(saved => saved.0 == "{name}.out") else panic("no report has that name")
  CommandResult { stdout: file.1.utf8() else panic("a report is text") }
}
