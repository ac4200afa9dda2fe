// The lemmas that prove the claims about a rolling plan, and the premises that they share.
part of rolling

// Whether `after` leaves these versions of the service running, and the others as `before` does.
spec fn changes_only(
  state: State,
  environment: Environment,
  service: Name,
  versions: VersionSet?,
  before: [Step],
  after: [Step],
) -> Bool {
  every each: Name {
    versions_after(state, environment, after, each)
      == if each == service { versions } else { versions_after(state, environment, before, each) }
  }
}

// Whether the step is its service's first change, and leads from one safe moment to another.
spec fn is_safe_step(
  state: State,
  environment: Environment,
  step: Step,
  before: [Step],
  after: [Step],
) -> Bool {
  is_safe_after(state, environment, before)
    and is_safe_after(state, environment, after)
    and versions_after(state, environment, before, step.service)
      == state.versions_in(environment, step.service)
    and changes_only(state, environment, step.service, step.version, before, after)
}

// Any two versions that meet during an overlap also meet before it or after it, unless both are the
// step's own.
proof fn overlap_is_safe(
  state: State,
  environment: Environment,
  step: Step,
  both: VersionSet,
  before: [Step],
  during: [Step],
  after: [Step],
) {
  require is_overlap(state, environment, step, both)
  require is_safe_step(state, environment, step, before, after)
  require changes_only(state, environment, step.service, both, before, during)

  claim is_safe_after(state, environment, during)

  // These steps keep the prover's search short.
  prove state.versions_in(environment, step.service) is some(running)
    and step.version is some(proposed)
    and every version in both.names { (running.names + proposed.names).has(version) }
  prove every version in both.names {
    state.contracts.row((step.service, version)) is some(consumer)
      and every read in consumer.reads {
        state.meets(read, versions_after(state, environment, during, read.producer))
      }
  }
}

proof fn same_end_is_as_safe(state: State, environment: Environment, one: [Step], other: [Step]) {
  require ends_alike(state, environment, one, other)

  claim is_safe_after(state, environment, one) == is_safe_after(state, environment, other)
}

proof fn real_breaks_warn_exactly(
  reports: [BreakReport],
  state: State,
  environment: Environment,
  plain: [Step],
  at_once: [Name],
) {
  require plain.all_distinct(step => step.service)
  require plain.is_empty() or is_safe_throughout(state, environment, plain)
  require are_overlap_breaks(reports, state, environment, plain, at_once)

  claim warn_exactly_when_unsafe(reports, state, environment, plain, at_once)

  prove every at, step in plain {
    is_safe_side_by_side(state, environment, plain[..at], step)
      == overlap.suit_each_other(state, step.service, old_and_new(state, environment, step))
  } by {
    others_suit_old_and_new(state, environment, step, plain[..at], plain[..at + 1])
  }
}

// The old versions run with the other services before the step, and the new ones after it.
proof fn others_suit_old_and_new(
  state: State,
  environment: Environment,
  step: Step,
  before: [Step],
  after: [Step],
) {
  require is_safe_step(state, environment, step, before, after)

  claim is_safe_side_by_side(state, environment, before, step)
    == overlap.suit_each_other(state, step.service, old_and_new(state, environment, step))
}
