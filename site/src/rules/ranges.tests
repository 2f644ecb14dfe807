test "each limit is allowed, and so are equal ranges and spaces round the figures" {
  expect read_ranges("800", " 400 ", "050") == Ranges { calm: 800, choppy: 400, rough: 50 }
  expect read_ranges("50", "50", "50") == Ranges { calm: 50, choppy: 50, rough: 50 }
}

test "anything but a whole number from 50 to 800 is refused, in whichever box it is" {
  typed = each(
    "801",
    "49",
    "0",
    "-300",
    "250.5",
    "250,5",
    "3e2",
    "0x100",
    "2 50",
    "250 m",
    "far",
    "",
    " ",
    "18446744073709551916",
  )
  expect read_ranges(typed, "400", "50") fails Mistake.not_a_range(:calm)
  expect read_ranges("800", typed, "50") fails Mistake.not_a_range(:choppy)
  expect read_ranges("800", "400", typed) fails Mistake.not_a_range(:rough)
}

test "worse weather can't have a longer range, even by a meter" {
  expect read_ranges("399", "400", "300") fails Mistake.out_of_order(:calm, :choppy)
  expect read_ranges("500", "400", "401") fails Mistake.out_of_order(:choppy, :rough)
}
