// Lemmas about Counts.
part of counts

proof fn one_more_by_name(now: Counts, was: Counts, outcome: Outcome, rivals: [Name]) {
  require is_one_more(now, was, outcome)

  claim every heading: Heading {
    now.under(heading, rivals)
      == was.under(heading, rivals) + Int(outcome.named(rivals).is_under(heading))
  }

  prove every rival: Name {
    lost_to(rival, now.lost, rivals, max_campaigns)
        == lost_to(rival, was.lost, rivals, max_campaigns)
          + Int(outcome.rival() is some(winner) and rivals.get(winner) == rival)
      and lost_to(rival, now.clashes, rivals, max_campaigns)
        == lost_to(rival, was.clashes, rivals, max_campaigns)
          + Int(outcome is :clash_with(blocker) and rivals.get(blocker) == rival)
  } by {
    one_more_loss(now, was, outcome, rivals, rival, max_campaigns)
  }
}

proof fn one_more_loss(
  now: Counts,
  was: Counts,
  outcome: Outcome,
  rivals: [Name],
  rival: Name,
  ranks: Int,
) {
  require is_one_more(now, was, outcome), 0 <= ranks <= max_campaigns

  spec is_theirs =
    outcome.rival() is some(winner) and winner < ranks and rivals.get(winner) == rival
  claim lost_to(rival, now.lost, rivals, ranks)
    == lost_to(rival, was.lost, rivals, ranks) + Int(is_theirs)
  claim lost_to(rival, now.clashes, rivals, ranks)
    == lost_to(rival, was.clashes, rivals, ranks) + Int(is_theirs and outcome is :clash_with(_))

  if ranks > 0 { one_more_loss(now, was, outcome, rivals, rival, ranks - 1) }
}
