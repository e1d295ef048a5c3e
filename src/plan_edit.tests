import ./plan { Mic }

fn moving(names: [Str]) -> List<Move> {
  names.map(name => Move { mic: Mic { name, khz: 606_100 }, to: 607_900, clears: 1 })
}

test "a move changes only a number and a unit, whatever the line ends, spaces and byte-order marks" {
  start = each("", "\u{feff}", "\u{feff}\u{feff}", "\u{feff} ", "\r\n\n")
  gap = each(" ", "\t", "  \u{c} ")
  end = each("\n", "\r\n", "\r", " \n\r\r\n")
  rest = "{end}# mic Zoë 606100 kHz{end}mic Zoë2 606100 kHz{end}mic{gap}last"
  ending = each("", end, " # 606.1 mhz")
  before = "{start}mic Zoë{gap}606100{gap}kHz{gap}band # 606100 kHz{rest} +606.1 mhz{ending}"
  after = "{start}mic Zoë{gap}607.900{gap}MHz{gap}band # 606100 kHz{rest} 607.900 MHz{ending}"
  expect with_moves(before, moving(["Zoë", "last"])) == after
  expect with_moves(before, []) == before
}

test "a moved microphone's name may look like any other word on its line" {
  name = each("mic", "606100", "kHz", "m", "Vox#1")
  others = "locked {name} a b c\nblocked {name} 606100 kHz to 606100 kHz\n"
  expect with_moves("{others}mic {name} 606100 kHz", moving([name]))
    == "{others}mic {name} 607.900 MHz"
}
