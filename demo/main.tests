test "each lot goes to its first press, at the price of that moment" {
  expect sales.map(sale => verdict(sell(sale).0)) == [
    "Sold to cees for 260 cents.",
    "Sold to bram for 270 cents.",
    "Sold to bram for 275 cents.",
    "Sold to cees for 250 cents.",
    "Sold to daan for 269 cents.",
  ]
}

test "the chattering button's gap comes between the other two buyers" {
  expect sell(sales[3]).0[3..].map(describe) == [
    "505  anke, processed at 505, held for 205",
    "506  GAP: core 2 lost 2, the last at 508",
    "530  daan, processed at 530, held for 180",
  ]
}

test "the sale goes on once the stopped core is offline, and its presses are gaps" {
  expect sell(sales[4]).0.map(describe) == [
    "310  daan, processed at 310, held for 690",
    "320  GAP: core 1 lost 1 (1 to being offline), the last at 320",
    "345  anke, processed at 345, held for 655",
    "1200  GAP: core 1 lost 1 (1 to being offline), the last at 1200",
    "1300  cees, processed at 1300, held for 5",
  ]
}
