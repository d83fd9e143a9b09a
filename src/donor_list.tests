const header = "date,donor,amount\n"

// Each donor's gifts, or the mistake. The only sponsor is Acme Tools.
fn read(list: [u8]) -> Text {
  donors = read_donors(list, Set.of([name_key("Acme Tools")])) catch error {
    return "{error.line}: {error.message}"
  }

  donors.map(donor => donor.gifts.map(gift => "{gift.date} {gift.amount}").join(" + ")).join("; ")
}

test "a donor's gifts are put together, however the name is written" {
  again = each("Ann Lee", " ann  LEE ", "Ann\u{a0}Lee\u{200b}", "\"Ann\r\nLee\"")
  expect read("{header}2026-12-02,Ann Lee,2\n2026-11-30,Bo,0\n2026-12-01,{again},1.5")
    == "2026-12-02 2.00 + 2026-12-01 1.50; 2026-11-30 0.00"
}

test "the columns come in any order and case, among others that may repeat" {
  expect read("\u{feff}\"Amount\",Note, DONOR ,note,,Date\r\n5,x,Ann,,,2028-02-29\r\n")
    == "2028-02-29 5.00"
}

test "blank lines and the spaces around values are ignored, inside or outside quotes" {
  blank = each("\n", "\r\n", " \t\n", "\u{a0}\r\n")
  row = " 2026-12-01\u{a0}, \"Wu, \"\"D\"\"\" ,\t\" 1,250.50 \" \n"
  expect read("{blank}{header}{blank}{row}{blank}  ") == "2026-12-01 1,250.50"
}

test "a list may have no gifts, but has to have a header with each column once" {
  expect read(header) == ""
  expect read(each("", "\u{feff}", "\n \n"))
    == "1: expected a header with 'date', 'donor' and 'amount'"
  expect read("\ndate,name,amount") == "2: the header has no 'donor' column"
  expect read("date,donor,amount, Amount") == "1: the header has 'amount' twice"
}

test "a comma that isn't quoted never shortens an amount" {
  expect read("{header}2026-12-01,Ann,1,250") == "2: the header has 3 cells, but this row has 4"
  expect read("{header}2026-12-01,Ann") == "2: the header has 3 cells, but this row has 2"
}

test "a date has to be a real day, and an amount is written as in a campaign" {
  date = each("2027-02-29", "2100-02-29", "2026-13-01", "2026-12-1", "2026-12-01T09:00", "")
  expect read("{header}{date},Ann,5") == "2: expected a real date, such as 2026-12-01"
  expect read("{header}2026-12-01,Ann,{each("", "-5", "$5", "5.001", "\"12,50\"", "\"5,\"")}")
    == "2: expected an amount, such as 25 or 1,250.50"
}

test "a donor can't be blank or a sponsor" {
  expect read("{header}2026-12-01,{each("", " ", "\u{200b}")},5") == "2: the donor is blank"
  expect read("{header},,") == "2: the donor is blank"
  expect read("{header}2026-12-01,ACME  tools,{each(0, 5)}")
    == "2: 'ACME tools' is a sponsor, so this may be their pledge being paid"
}

test "a mistake's line counts blank lines, and the line breaks inside cells" {
  start = "{header}\n2026-12-01, \"Ann\nLee\",5\n"
  row = each("x,Bo,5", "2026-12-01,\"Bo,5\n\n", "2026-12-01,B\"o,5", "2026-12-01,Bo,5\rx")
  expect read("{start}{row}").starts_with("5: ")
  expect read(concat([start, "2026-12-01,Ren", [0xe9], ",5\n"])) == "5: the list isn't UTF-8 text"
}

test "any bytes are read or refused" (list: List<u8>) {
  _ = read(list)
  _ = read(concat([header, list]))
}
