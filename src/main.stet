// pledges [FILE] [--donation AMOUNT] [--gifts FILE [--on DATE]]
//
// Reads a campaign from the file or from standard input, and prints its settlement.
import cli
import io
import ./donation { Forecast }
import ./failure { Failure }
import ./input { load_campaign }
import ./options { Options, refuse_second_list }
import ./parse
import ./report
import ./settle { settle }

fn main() -> u8 {
  // Once it has read a campaign, it only succeeds by printing the bills that settle that campaign.
  claim every parse.read_campaign(_, _) returned campaign {
    if result == 0 {
      io.printed() is some(printed) and report.opens_with_bills(printed, campaign, settle(campaign))
    }
  }

  // Nor can it succeed without reading one, unless the command line only asked for help.
  claim if result == 0 { parse.read_campaign returned _ or cli.report returned 0 }

  options = cli.read<Options>("pledges") catch e { return cli.report(e) }
  run(options) catch failure { return failure.report() }

  0
}

fn run(options: Options) {
  refuse_second_list()
  campaign = load_campaign(options)
  day = options.donation_day(campaign.public_gifts)

  settlement = settle(campaign)
  output = report.statement(campaign, settlement)
    + "\n"
    + Forecast(campaign, settlement, options.donation, day).explain(campaign)
  io.with_stdout(print => print(output)) catch e {
    fail Failure(:lost_output, "the output is incomplete: {e}")
  }
}
