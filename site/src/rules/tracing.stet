// Gathers all that the page says about one label.
import ./features { Feature }
import ./history { History }
import ./trace {
  candidates, descendants, has_no_repeats, meanings, on_the_way, some_candidate_exists, was_in_use,
}
import ./verdict { Verdict, judge }

pub data Tracing {
  binomial: Text,
  dated: Int?,
  evidence: List<Feature>,
  // These are the concepts that the label's writer could have meant.
  starts: List<Int>,
  reached: List<Int>,
  today: List<Int>,
  outcome: Verdict,
  // These are the reached concepts that lead to a candidate that hasn't been ruled out.
  followed: List<Int>,
}

pub fn Tracing.new(history: History, binomial: Str, dated: Int?, evidence: [Feature]) -> Tracing {
  claim result.today == candidates(history, meanings(history, binomial, dated))
  claim result.outcome == judge(history, result.today, evidence)

  // The page says how many meanings and candidates there are, and how many still fit.
  claim has_no_repeats(result.starts) and has_no_repeats(result.today)
  claim if result.outcome is :ambiguous(left) { has_no_repeats(left) }

  // Every name that was ever used leads somewhere, whatever the date on the label.
  claim result.today.is_empty()
    == every concept in history.concepts { concept.name.binomial() != binomial }

  starts = meanings(history, binomial, dated)
  prove if starts.size > 0 { not candidates(history, starts).is_empty() } by {
    some_candidate_exists(history, starts, starts[0])
  }

  today = candidates(history, starts)
  outcome = judge(history, today, evidence)
  followed = on_the_way(history, starts, outcome.still_possible(today))
  Tracing {
    binomial,
    dated,
    evidence,
    reached: descendants(history, starts),
    starts,
    today,
    outcome,
    followed,
  }
}

pub fn Tracing.is_dated_in_use(self, history: History) -> Bool {
  year = @dated else return false
  @starts.any(id => was_in_use(history.concepts[id], year))
}
