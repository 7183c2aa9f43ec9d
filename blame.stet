// Finds the rules that are to blame when no set is left.
import ./evidence { Evidence }
import ./linear { clears }
import ./model { Model }
import ./rules { NamedRule, obeys, walls_of }
import ./search

// Why no set is left. Each list names rules in the order that they were added, and has none to
// spare: without any one of them, the rest would leave a set.
pub type Diagnosis =
  // Some set obeys the rules, and isn't known to fail.
  | set_is_left
  // These rules leave no set, whatever the scenarios.
  | rules_conflict(List<Text>)
  // Some sets obey all the rules, but these rules and the reported failures together leave none.
  // The list is empty if the failures alone do that.
  | scenarios_fail(List<Text>)

pub fn diagnose(model: Model, all: [NamedRule]) -> Diagnosis {
  claim is_true_of(result, model, all)

  with_failures = Model.of_failures(model.size(), model.scenarios)
  if leaves_a_set(with_failures, all) { return :set_is_left }

  without_failures = Model.of_failures(model.size(), [])
  if leaves_a_set(without_failures, all) { return :scenarios_fail(needed(with_failures, all)) }
  :rules_conflict(needed(without_failures, all))
}

fn leaves_a_set(model: Model, kept: [NamedRule]) -> Bool {
  claim result == any set: List<Bool> { model.is_unsettled(set) and obeys(set, kept) }

  search.most_promising(model, walls_of(kept), none) is not none
}

// Given rules that leave no set, drops each one in turn if the rest still leave none. Dropping a
// rule only lets more sets in, so one that was needed stays needed.
fn needed(model: Model, all: [NamedRule]) -> List<Text> {
  proved require every set: List<Bool> { not (model.is_unsettled(set) and obeys(set, all)) }
  claim are_in_order(result, all)
  claim every set: List<Bool> {
    if model.is_unsettled(set) {
      any rule in all { result.has(rule.name) and not clears(set, rule.walls) }
    }
  }

  claim every name in result {
    any set: List<Bool> {
      model.is_unsettled(set) and every rule in all {
        if result.has(rule.name) and rule.name != name { clears(set, rule.walls) }
      }
    }
  }

  var blamed = Set.of(all.map(rule => rule.name))
  for at, tried in all {
    invariant every set: List<Bool> {
      if model.is_unsettled(set) {
        any rule in all { blamed.has(rule.name) and not clears(set, rule.walls) }
      }
    }

    invariant every i in 0..at {
      not blamed.has(all[i].name) or any set: List<Bool> {
        model.is_unsettled(set) and every rule in all {
          if blamed.has(rule.name) and rule.name != all[i].name { clears(set, rule.walls) }
        }
      }
    }

    rest = all.filter(rule => blamed.has(rule.name) and rule.name != tried.name)
    if not leaves_a_set(model, rest) { _ = blamed.swap_remove(tried.name) }
  }

  names = all.filter(rule => blamed.has(rule.name)).map(rule => rule.name)
  prove every rule in all { names.has(rule.name) == blamed.has(rule.name) }
  names
}

// The terms that claims use.

pub spec fn is_true_of(diagnosis: Diagnosis, model: Model, all: [NamedRule]) -> Bool {
  size = model.upfront.slopes.size
  match diagnosis {
    :set_is_left => any set: List<Bool> { model.may_work(set) and obeys(set, all) }
    :rules_conflict(names) => are_to_blame(names, all, size, [])
    :scenarios_fail(names) => are_to_blame(names, all, size, model.scenarios)
      and any set: List<Bool> { set.size == size and obeys(set, all) }
  }
}

// Whether these are names of rules, in order, that leave no set that fails none of these scenarios,
// and each is needed for that.
spec fn are_to_blame(names: [Text], all: [NamedRule], size: Int, scenarios: [Evidence]) -> Bool {
  are_in_order(names, all)
    and (every set: List<Bool> {
      if evidence.survives(set, size, scenarios) {
        any rule in all { names.has(rule.name) and not clears(set, rule.walls) }
      }
    })
    and every name in names {
      any set: List<Bool> {
        evidence.survives(set, size, scenarios) and every rule in all {
          if names.has(rule.name) and rule.name != name { clears(set, rule.walls) }
        }
      }
    }
}

spec fn are_in_order(names: [Text], all: [NamedRule]) -> Bool {
  names == all.filter(rule => names.has(rule.name)).map(rule => rule.name)
}
