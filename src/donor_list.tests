import random
import ./helpers { header, odd_line_ends }

// Each donor's gifts, or the mistake. The only sponsor is Acme Tools.
fn read(list: [u8]) -> Text {
  donors = read_donors(list, Set.of([name_key("Acme Tools")])) catch error {
    return "{error.line}: {error.message}"
  }

  donors.map(donor => donor.gifts.map(gift => "{gift.date} {gift.amount}").join(" + ")).join("; ")
}

test "a donor's gifts are put together, however the name is written" {
  again = each("Ann Lee", " ann  LEE ", "Ann\u{a0}Lee\u{200b}", "\"Ann\r\nLee\"")
  expect read("{header}2026-12-02,Ann Lee,2\n2026-11-30,Bo,0\n2026-12-01,{again},1.5")
    == "2026-12-02 2.00 + 2026-12-01 1.50; 2026-11-30 0.00"
}

test "the columns come in any order and case, among others that may repeat" {
  expect read("\u{feff}\"Amount\",Note, DONOR ,note,,Date\r\n5,x,Ann,,,2028-02-29\r\n")
    == "2028-02-29 5.00"
}

test "blank lines and the spaces around values are ignored, inside or outside quotes" {
  blank = each("\n", "\r\n", " \t\n", "\u{a0}\r\n")
  row = " 2026-12-01\u{a0}, \"Wu, \"\"D\"\"\" ,\t\" 1,250.50 \" \n"
  expect read("{blank}{header}{blank}{row}{blank}  ") == "2026-12-01 1,250.50"
}

test "a list may have no gifts, but has to have a header with each column once" {
  expect read(header) == ""
  expect read(each("", "\u{feff}", "\n \n"))
    == "1: expected a header with 'date', 'donor' and 'amount'"
  expect read("\ndate,name,amount") == "2: the header has no 'donor' column"
  expect read("date,donor,amount, Amount") == "1: the header has 'amount' twice"
}

test "a comma that isn't quoted never shortens an amount" {
  expect read("{header}2026-12-01,Ann,1,250") == "2: the header has 3 cells, but this row has 4"
  expect read("{header}2026-12-01,Ann") == "2: the header has 3 cells, but this row has 2"
}

test "a date has to be a real day, and an amount is written as in a campaign" {
  date = each("2027-02-29", "2100-02-29", "2026-13-01", "2026-12-1", "2026-12-01T09:00", "")
  expect read("{header}{date},Ann,5") == "2: expected a real date, such as 2026-12-01"
  expect read("{header}2026-12-01,Ann,{each("", "-5", "$5", "5.001", "\"12,50\"", "\"5,\"")}")
    == "2: expected an amount, such as 25 or 1,250.50"
}

test "a donor can't be blank or a sponsor" {
  expect read("{header}2026-12-01,{each("", " ", "\u{200b}")},5") == "2: the donor is blank"
  expect read("{header},,") == "2: the donor is blank"
  expect read("{header}2026-12-01,ACME  tools,{each(0, 5)}")
    == "2: 'ACME tools' is a sponsor, so this may be their pledge being paid"
}

test "a mistake's line counts blank lines, and the line breaks inside cells" {
  start = "{header}\n2026-12-01, \"Ann\nLee\",5\n"
  row = each("x,Bo,5", "2026-12-01,\"Bo,5\n\n", "2026-12-01,B\"o,5", "2026-12-01,Bo,5\rx")
  expect read("{start}{row}").starts_with("5: ")
  expect read(concat([start, "2026-12-01,Ren", [0xe9], ",5\n"])) == "5: the list isn't UTF-8 text"
}

test "any bytes are read or refused" (list: List<u8>) {
  _ = read(list)
  _ = read(concat([header, list]))
}

fn pick(choices: [Text], edit rng: random.Rng) -> Text { choices[rng.below(choices.size)] }

test "every row is counted or the list is refused, however its lines end" (seed: u32) {
  var rng = random.new(seed)
  for _ in 0..20 {
    var order: List<Int> = [0, 1, 2, 3]
    rng.shuffle(edit order)
    notes: List<Text> = [
      "",
      "note",
      " \"a, \"\"b\"\"\" ",
      "\"a\nb\"",
      "\"a{pick(odd_line_ends, edit rng)}b\"",
    ]
    var rows: List<List<Text>> = [["date", "donor", "amount", pick(notes, edit rng)]]
    var expected = List<Text>()
    for donor in 0..rng.below(4) {
      rows.push(["2026-12-01", "D{donor}", "{donor}", pick(notes, edit rng)])
      expected.push("2026-12-01 {donor}.00")
    }

    var list = pick(["", "\u{feff}", "\n \r\n"], edit rng), is_plain = true
    for row in rows {
      is_odd = rng.below(2) == 0
      list.add(order.map(column => row[column]).join(","))
      list.add(pick(if is_odd { odd_line_ends + ["\r"] } else { ["\n", "\r\n"] }, edit rng))
      if is_odd { is_plain = false }
    }

    outcome = read(list)
    if is_plain or not outcome.contains(": ") { expect outcome == expected.join("; ") }
  }
}

test "an odd line end between a header's texts is refused, with its line" {
  odd = each(odd_line_ends)
  (list, line) = each(
    ("date,donor{odd},amount", 1),
    ("date,donor,amount,{odd} note\n2026-12-01,Ann,5,", 1),
    ("\"date\",donor,amount,note{odd}{odd},", 1),
    ("\u{feff}\r\n\" \n\"\ndate,donor,amount,note{odd}x", 4),
    ("date,donor,amount,\"a\n\"\"b\",note{odd}x", 2),
  )
  expect read(list) == "{line}: a line has to end with LF or CR LF"
}

test "an odd line end may be in quotes, at either end of the header, or in a gift's row" {
  odd = each(odd_line_ends)
  start = each(
    "date,donor,amount, \"a\"\"{odd}b\"\n",
    "\u{feff} {odd}date,donor,amount,note{odd} \r\n",
    "{odd}\n\"{odd}\"\ndate,donor,amount,note\n{odd}\n",
  )
  expect read("{start}2026-12-01{odd},Ann{odd}Lee,5,Good{odd}luck") == "2026-12-01 5.00"
}
