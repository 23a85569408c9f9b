// Shows that candidates are in the same order as the timetables that they stand for.
part of ranking

proof fn order_is_transitive(scorer: Scorer, a: [Size], b: [Size], c: [Size]) {
  about comes_before(scorer, a, b), comes_before(scorer, b, c)
  claim if comes_before(scorer, a, b) and comes_before(scorer, b, c) { comes_before(scorer, a, c) }
}

proof fn order_is_strict(scorer: Scorer, a: [Size], b: [Size]) {
  about comes_before(scorer, a, b)
  claim if comes_before(scorer, a, b) { a != b and not comes_before(scorer, b, a) }
}

proof fn candidates_are_in_order(scorer: Scorer, a: Candidate, b: Candidate) {
  about a.is_scored_by(scorer), b.is_scored_by(scorer)
  claim if a.is_scored_by(scorer) and b.is_scored_by(scorer) {
    (a < b) == comes_before(scorer, a.picks, b.picks) and (a == b) == (a.picks == b.picks)
  }
}
