import ./model { Show, pack_number }
import ./plan_file
import ./search

fn printed_khz(word: Str) -> Int {
  word.replace(".", "").to_int() else panic("{word} isn't MHz")
}

// Works out a printed sum from left to right, and checks each frequency against the name beside it.
fn work_out(sum: Str, show: Show) -> Int {
  var total = 0, factor = 1, khz = 0
  for word in sum.replace("2 x", "twice").words() {
    if word == "+" {
      factor = 1
    } else if word == "-" {
      factor = -1
    } else if word == "twice" {
      factor *= 2
    } else if word.starts_with("(") {
      pack = pack_number(word[1..word.size - 1])
      if show.khz(pack) != khz { panic("{word} has the wrong frequency in {sum}") }
      total += factor * khz
    } else {
      khz = printed_khz(word)
    }
  }

  total
}

test "the printed arithmetic gives the printed stray and gap" (show: Show) {
  plan = plan_file.parse(show.text())
  for clash in plan.mics.flat_map(victim => search.clashes_on(plan, victim)) {
    if clash.signal is :carrier(_) | :blocked(_, _) { continue }
    line = clash_line(clash, plan.rules.clearances)
    (sum, some(rest)) = line[line.find_or_end(' ')..].cut('=') else panic("no sum in {line}")
    [stray, "MHz,", gap, "kHz", "from", _, "at", victim, ..] =
      rest.words().list() else panic("{line}")
    expect work_out(sum, show) == printed_khz(stray)
    expect gap.to_int() == (printed_khz(stray) - printed_khz(victim)).abs()
  }
}

test "a stray's arithmetic has what's added before what's taken away" {
  a = Mic { name: "a", khz: 174_005 }
  b = Mic { name: "b", khz: 200_000 }
  c = Mic { name: "c", khz: 900_000 }
  expect signal_text(:triple(:one_less_two, a, b, c))
    == "900.000 (c) - 174.005 (a) - 200.000 (b) = 525.995 MHz"
  expect signal_text(:pair(:one_less_double, c, a)) == "900.000 (c) - 2 x 174.005 (a) = 551.990 MHz"
}
