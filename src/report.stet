// Puts clashes and verdicts into words.
import ./clash { Clash, Kind, Signal, Term }
import ./comparison { Comparison, Outcome }
import ./frequency { as_mhz }
import ./plan { Clearances, Mic, Plan }
import ./retuning { Retuning }
import ./verdict { Verdict }

fn mic_text(mic: Mic) -> Text { "{mic.name} at {as_mhz(mic.khz)} MHz" }

fn place_text(mic: Mic) -> Text { "{mic.name} is on {as_mhz(mic.khz)} MHz" }

fn term_text(term: Term) -> Text {
  times = if term.factor.abs() == 1 { "" } else { "{term.factor.abs()} x " }
  "{times}{as_mhz(term.mic.khz)} ({term.mic.name})"
}

fn signal_text(signal: Signal) -> Text {
  if signal is :carrier(mic) { return mic_text(mic) }
  if signal is :blocked(band, _) {
    return "{band.label} at {as_mhz(band.range.low)} to {as_mhz(band.range.high)} MHz"
  }

  terms = signal.terms()
  var sum = terms.filter(term => term.factor > 0).map(term => term_text(term)).join(" + ")
  for term in terms {
    if term.factor < 0 { sum.add(" - {term_text(term)}") }
  }

  "{sum} = {as_mhz(signal.khz())} MHz"
}

pub fn clash_line(clash: Clash, clearances: Clearances) -> Text {
  kind = clash.signal.kind()
  landing = "{clash.gap()} kHz from {mic_text(clash.victim)}"
  "{kind.name}: {signal_text(clash.signal)}, {landing} (needs {kind.clearance(clearances)} kHz)"
}

fn counts_text(verdict: Verdict) -> Text {
  counts = Kind.all.filter_map(kind => {
    finding = try verdict.findings.get(kind)
    "{finding.count.with_commas()} {kind.name}"
  })

  "{verdict.clash_count.with_noun("clash", "clashes")} ({counts.join(", ")})"
}

fn removal_line(verdict: Verdict) -> Text {
  best = verdict.best_removal() else panic("only a clean plan has no best removal")
  choice = if best.names.size > 1 { "any one of " } else { "" }
  cleared = "{best.clears.with_commas()} of {verdict.clash_count.with_commas()}"
  "Best removal: {choice}{best.names.join(", ")}, which clears {cleared}."
}

pub fn summary(plan: Plan, verdict: Verdict) -> List<Text> {
  mics = plan.mics.size.with_noun("microphone")
  if verdict.is_clean() { return ["Clean: no clashes among {mics}."] }
  ["Not clean: {counts_text(verdict)} among {mics}.", removal_line(verdict)]
}

pub fn retuning_lines(retuning: Retuning) -> List<Text> {
  var lines = retuning.moves.map(move => {
    journey = "from {as_mhz(move.mic.khz)} to {as_mhz(move.to)} MHz"
    company = if move.spare_of is some(picked) { " with {picked.name}" } else { "" }
    "move {move.mic.name} {journey}{company}, which clears {move.clears.with_commas()}"
  })

  for pair in retuning.split {
    lines.push("Split pair: {place_text(pair.first)}, and {place_text(pair.second)}.")
  }

  if not retuning.no_room.is_empty() { lines.push("No room for {retuning.no_room.join(", ")}.") }
  lines
}

table headline(outcome: Outcome) -> Str {
  :both_clean    => "clean, as the old check said"
  :both_clash    => "not clean, as the old check said"
  :wrongly_clean => "WRONGLY CALLED CLEAN by the old check"
  :false_alarm   => "clean, though the old check rejected it"
}

table why_missed(kind: Kind) -> Str {
  :spacing or :pair => "Hidden by its rounding"
  :triple           => "It never looks at triples"
  :blocked          => "It never looks at blocked bands"
}

pub fn comparison_lines(name: Str, plan: Plan, comparison: Comparison) -> List<Text> {
  var lines: List<Text> = ["{name}: {headline(comparison.outcome)}"]
  if comparison.verdict.is_clean() { return lines }
  lines.push("  {counts_text(comparison.verdict)}. {removal_line(comparison.verdict)}")
  if comparison.outcome != :wrongly_clean { return lines }

  for kind in Kind.all {
    finding = comparison.verdict.findings.get(kind) else continue
    lines.push("  {why_missed(kind)}, such as:")
    lines.push("    {clash_line(finding.closest, plan.rules.clearances)}")
  }

  lines
}

pub fn comparison_summary(wrongly_clean: [Text], compared: Int, unread: Int) -> Text {
  share = "{wrongly_clean.size.with_commas()} of {compared.with_noun("plan")}"
  names = if wrongly_clean.is_empty() { "" } else { ": {wrongly_clean.join(", ")}" }
  warning = if unread == 0 { "" } else { " ({unread.with_commas()} more couldn't be read)" }
  "The old check wrongly called {share} clean{names}{warning}"
}
