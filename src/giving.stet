// What the public gave.
import time { Date }
import ./money { Money }

// One row of the donor list.
pub data DatedGift { date: Date, amount: Money }

// All that one person on the list gave.
pub data Donor { gifts: List<DatedGift> }
