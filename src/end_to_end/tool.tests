// Runs the real main on a simulated machine, for main.tests and the tests in this folder.
import server/scenarios { CommandResult, run_command, write_file }
import ../main

const library: Str = embed "../../examples/library.txt"

// The machine starts with library.txt on its disk.
pub fn with_tool(scene: fn()) {
  scenarios.run(main.main, autostart: false, files: [("library.txt", library)], scene)
}

// Runs the tool on campaign.txt and gifts.csv.
pub fn run_with_list(campaign: Str, list: Str, options: Str = "") -> CommandResult {
  write_file("campaign.txt", campaign)
  write_file("gifts.csv", list)
  run_command("campaign.txt --gifts gifts.csv {options}")
}
