// Weighs a label's candidates against the evidence: where the specimen was caught, and its traits.
import ./features { Feature }
import ./history { Concept, History }
import ./trace { has_no_repeats }

pub type Verdict =
  | settled(Int)
  | ambiguous(List<Int>)
  // The evidence fits no candidate, so it or the label is wrong, and nothing is ruled out.
  | contradicted

pub fn mismatches(concept: Concept, evidence: [Feature]) -> List<Feature> {
  claim every clue: Feature {
    result.has(clue) == (evidence.has(clue) and not concept.features.has(clue))
  }

  claim result.is_empty() == fits(concept, evidence)

  evidence.filter(clue => not concept.features.has(clue))
}

pub spec fn fits(concept: Concept, evidence: [Feature]) -> Bool {
  every clue in evidence { concept.features.has(clue) }
}

pub fn judge(history: History, candidates: [Int], evidence: [Feature]) -> Verdict {
  require every id in candidates { 0 <= id < history.concepts.size }
  spec concepts = history.concepts
  claim (result is :contradicted) == every id in candidates { not fits(concepts[id], evidence) }

  // A label is settled exactly when one candidate fits, and the evidence rules out all the others.
  claim every only: Int {
    (result == :settled(only))
      == (candidates.has(only)
        and every id in candidates { fits(concepts[id], evidence) == (id == only) })
  }

  claim if result is :ambiguous(left) {
    every id: Int {
      left.has(id) == (candidates.has(id) and fits(concepts[id], evidence))
    }
  }

  claim every id in result.still_possible(candidates) { candidates.has(id) }
  claim every id in candidates {
    result.still_possible(candidates).has(id) != is_ruled_out(history, candidates, evidence, id)
  }

  // The headline counts those that are left.
  claim if result is :ambiguous(left) {
    left.size >= 2 and left.size == candidates.count(id => fits(concepts[id], evidence))
  }

  claim if has_no_repeats(candidates) and result is :ambiguous(left) { has_no_repeats(left) }

  // A curator is never given a guess: with no evidence, only a sole candidate is the answer.
  claim if evidence.is_empty() and result is :settled(only) {
    every id in candidates { id == only }
  }

  left = candidates.filter(id => mismatches(history.concepts[id], evidence).is_empty())
  first = left.first() else return :contradicted
  if left.all(id => id == first) { :settled(first) } else { :ambiguous(left) }
}

pub fn Verdict.still_possible(self, candidates: [Int]) -> List<Int> {
  claim every id: Int {
    result.has(id)
      == (self == :settled(id)
        or (self is :ambiguous(left) and left.has(id))
        or (self is :contradicted and candidates.has(id)))
  }

  match self {
    :settled(only) => [only]
    :ambiguous(left) => left
    :contradicted => candidates
  }
}

// A candidate is only ruled out by evidence that doesn't fit it, and that does fit another.
spec fn is_ruled_out(history: History, candidates: [Int], evidence: [Feature], id: Int) -> Bool {
  require every other in candidates { 0 <= other < history.concepts.size }
  require candidates.has(id)

  not fits(history.concepts[id], evidence)
    and any other in candidates { fits(history.concepts[other], evidence) }
}
