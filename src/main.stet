// pledges [FILE] [--donation AMOUNT] [--gifts FILE [--on DATE]]
//
// Reads a campaign from the file or from standard input, and prints its settlement.
import cli
import io
import scan { ParseError }
import system
import time { Date }
import ./donation { Forecast }
import ./donor_list { ListError }
import ./money { Money }
import ./parse
import ./report
import ./settle { settle }

const default_donation: Money = Money.read("100") else panic("that's an amount")

// Settles matching gifts that depend on one another, and explains each sponsor's bill.
//
// The campaign has lines like these:
//   public: 12,000
//   Acme: match 50% of others up to 10,000, in steps of 100
//   Birch: match 1/3 of public + Acme once public reaches 10,000
//   Cedar: give 5,000 once total passes 30,000
//
// With --gifts, it can also have these:
//   Dana: match 100% of public, dated 2026-12-01 to 2026-12-02, first 250 per donor, up to 5,000
//   Elm: give 1,000 once donors reach 200
//
// Arguments:
data Options {
  file: cli.FileOrDash?,  // the campaign, or else standard input
  donation: Money = default_donation,  // show what one more public gift of this size would add
  gifts: cli.File?,  // a CSV list of public gifts, with date, donor and amount columns
  on: Date?,  // the day of that one more gift, or else the list's latest date
} where on is none or gifts is not none, "--on needs --gifts"

Options is cli.Cli {
  file as "FILE", donation as "-d --donation AMOUNT", gifts as "--gifts FILE", on as "--on DATE"
}

const invalid_campaign = 1
const unreadable_input = 2
const bad_option = 2
const lost_output = 3

fn complain(exit_code: u8, message: Str) -> u8 {
  io.report(exit_code, "pledges: {system.unquoted_line(message)}")
}

// `cli.read` keeps only an option's last value, unless it's told to refuse a repeat of any option.
fn count_lists() -> Size {
  words = Env.args().map(word => "{word}")
  options_end = words.find("--") else words.size
  words[..options_end].count(word => word == "--gifts" or word.starts_with("--gifts="))
}

fn read_list(file: cli.File?) -> List<u8>? { io.read((try file).path()) }

fn main() -> u8 {
  // Once it has read a campaign, it only succeeds by printing the bills that settle that campaign.
  claim every parse.read_campaign(_, _) returned campaign {
    if result == 0 {
      io.printed() is some(printed) and report.opens_with_bills(printed, campaign, settle(campaign))
    }
  }

  // Nor can it succeed without reading one, unless the command line only asked for help.
  claim if result == 0 { parse.read_campaign returned _ or cli.report returned 0 }

  options = cli.read<Options>("pledges") catch e { return cli.report(e) }
  if count_lists() > 1 {
    return complain(bad_option, "--gifts can only be given once")
  }

  input = io.reader_or_stdin(options.file?.path()).read_all() catch e {
    return complain(unreadable_input, "{e}")
  }

  list = read_list(options.gifts) catch e { return complain(unreadable_input, "{e}") }

  text = input.utf8() else return complain(invalid_campaign, "the campaign isn't UTF-8 text")
  campaign = parse.read_campaign(text, list) catch e {
    return complain(invalid_campaign, match e {
      ParseError(mistake) => "line {mistake.line}, column {mistake.column}: {mistake.message}"
      ListError(mistake) => {
        file = options.gifts else panic("a list was read")
        "{file.text()}, line {mistake.line}: {mistake.message}"
      }
    })
  }

  day = options.on else campaign.public_gifts.latest_date()
  if list is not none and day is none {
    return complain(bad_option, "the list has no gifts, so --on has to date the next donation")
  }

  settlement = settle(campaign)
  output = report.statement(campaign, settlement)
    + "\n"
    + Forecast(campaign, settlement, options.donation, day).explain(campaign)
  io.with_stdout(print => print(output)) catch e {
    return complain(lost_output, "the output is incomplete: {e}")
  }

  0
}
