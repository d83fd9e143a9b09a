// The command line. The comments on Options are its --help.
import cli
import time { Date }
import ./failure { Failure }
import ./money { Money }
import ./public_gifts { PublicGifts }

const default_donation: Money = Money.read("100") else panic("that's an amount")

// Settles matching gifts that depend on one another, and explains each sponsor's bill.
//
// The campaign has lines like these:
//   public: 12,000
//   Acme: match 50% of others up to 10,000, in steps of 100
//   Birch: match 1/3 of public + Acme once public reaches 10,000
//   Cedar: give 5,000 once total passes 30,000
//
// With --gifts, it can also have these:
//   Dana: match 100% of public, dated 2026-12-01 to 2026-12-02, first 250 per donor, up to 5,000
//   Elm: give 1,000 once donors reach 200
//
// Arguments:
pub data Options {
  file: cli.FileOrDash?,  // the campaign, or else standard input
  donation: Money = default_donation,  // show what one more public gift of this size would add
  gifts: cli.File?,  // a CSV list of public gifts, with date, donor and amount columns
  on: Date?,  // the day of that one more gift, or else the list's latest date
} where on is none or gifts is not none, "--on needs --gifts"

pub Options is cli.Cli {
  file as "FILE", donation as "-d --donation AMOUNT", gifts as "--gifts FILE", on as "--on DATE"
}

// `cli.read` keeps only an option's last value, unless it's told to refuse a repeat of any option.
pub fn refuse_second_list() {
  words = Env.args().map(word => "{word}")
  options_end = words.find("--") else words.size
  count = words[..options_end].count(word => word == "--gifts" or word.starts_with("--gifts="))
  if count > 1 { fail Failure(:bad_option, "--gifts can only be given once") }
}

// The day of one more donation, which only has one if there's a list.
pub fn Options.donation_day(self, public_gifts: PublicGifts) -> Date? {
  day = @on else public_gifts.latest_date()
  if @gifts is not none and day is none {
    fail Failure(:bad_option, "the list has no gifts, so --on has to date the next donation")
  }

  day
}
