expect read("606.125", "MHz") == 606_125
expect read("606.1", "mhz") == 606_100
expect read("606.1250", "MHz") == 606_125
expect read("350", "kHz") == 350
expect as_mhz(606_100) == "606.100"
expect as_mhz(5) == "0.005"

test "a part of a kilohertz is refused, and never rounded" {
  expect read("606.1255", "MHz") is none
  expect read("12.5", "kHz") is none
}

test "only radio frequencies are read" {
  expect read("1", "kHz") == 1 and read("3000000", "MHz") == 3_000_000_000
  expect read(each("0", "-1", "3000000.001", "99999999999999999999", "606,125", ""), "MHz") is none
  expect read("606", each("", "Hz", "GHz")) is none
}

test "a frequency that's written in MHz reads back the same" (khz: Khz) {
  expect read(as_mhz(khz), "MHz") == khz
}
