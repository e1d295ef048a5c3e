// Sets the old checker's verdict on a plan beside the exact one.
import ./old_check { OldCheck }
import ./plan { Plan }
import ./verdict { Verdict }

pub type Outcome = both_clean | both_clash | wrongly_clean | false_alarm

table outcome_of(old_is_clean: Bool, is_clean: Bool) -> Outcome {
  true  | true  => :both_clean
  true  | false => :wrongly_clean
  false | true  => :false_alarm
  false | false => :both_clash
}

pub data Comparison { outcome: Outcome, verdict: Verdict }

pub fn Comparison.of(plan: Plan) -> Comparison {
  claim (result.outcome is :both_clean | :false_alarm) == Verdict.of(plan).is_clean()
  claim (result.outcome is :both_clean | :wrongly_clean) == (OldCheck.is_clean returned true)
  claim identical(result.verdict, Verdict.of(plan))

  // The old check is asked once, about this plan.
  claim OldCheck.is_clean.calls.size == 1
  claim before OldCheck.is_clean(asked, spacing, pair) {
    asked == plan.mics.map(mic => mic.khz)
      and spacing == plan.rules.clearances.spacing
      and pair == plan.rules.clearances.pair
  }

  clearances = plan.rules.clearances
  frequencies = plan.mics.map(mic => mic.khz)
  old_is_clean = OldCheck.is_clean(frequencies, clearances.spacing, clearances.pair)
  verdict = Verdict.of(plan)
  Comparison { outcome: outcome_of(old_is_clean, verdict.is_clean()), verdict }
}
