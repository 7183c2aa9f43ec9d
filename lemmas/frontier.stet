part of frontier

// Neither a report nor a rule lowers an estimate, or lets a set back in.
pub proof fn covering_lasts(
  frontier: Frontier,
  was: Model,
  its_rules: [NamedRule],
  now: Model,
  kept: [NamedRule],
) {
  require frontier.covers(was, its_rules), now.extends(was), its_rules.is_prefix_of(kept)
  claim frontier.covers(now, kept)

  prove every set: List<Bool> {
    if now.is_unsettled(set) {
      was.is_unsettled(set) and was.least_score(set) <= now.least_score(set)
    }
  } by {
    best_case_never_falls(was, now, set)
  }
}
