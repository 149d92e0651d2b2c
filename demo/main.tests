test "each lot goes to its first press, at the price of that moment" {
  expect lots.map(lot => verdict(sell(lot).0)) == [
    "Sold to cees for 260 cents.",
    "Sold to bram for 270 cents.",
    "Sold to bram for 275 cents.",
    "Sold to cees for 250 cents.",
  ]
}

test "the chattering button's gap comes between the other two buyers" {
  expect sell(lots[3]).0[3..].map(describe) == [
    "505  anke, processed at 505, held for 205",
    "506  GAP: core 2 lost 2, the last at 508",
    "530  daan, processed at 530, held for 180",
  ]
}
