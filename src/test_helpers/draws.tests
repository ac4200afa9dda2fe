// Random registries and proposals, for comparing the server with the model.
import random { Rng }
import ./model { Catalog, Declared, Field, Read, Running, Sent, Step, Versions }

// One name starts with another, and each field's name is in two messages of every service.
pub const services = ["a", "ab", "b", "c"]

// The newest doesn't sort last.
pub const versions = ["1", "2", "10"]

pub fn all_fields() -> List<Field> {
  var fields = List<Field>()
  for producer in services {
    for (message, field) in [("Paid", "x"), ("Paid", "y"), ("Sent", "x"), ("Sent", "y")] {
      fields.push(Field { producer, message, field })
    }
  }

  fields
}

fn draw_choices(edit rng: Rng) -> List<Text> {
  options: List<List<Text>> = [["new"], ["paid"], ["paid", "new"], ["new", "lost", "paid"]]
  options[rng.below(options.size)]
}

fn draw_shape(edit rng: Rng) -> Sent {
  types = ["integer", "number", "boolean", "object", "string"]
  type = types[min(rng.below(16), 4)]
  has_choices = type == "string" and rng.below(3) != 0
  choices = if has_choices { some(draw_choices(edit rng)) } else { none }
  Sent { type, optional: rng.below(5) == 0, choices }
}

// A way to read a field that this shape satisfies.
fn draw_read(edit rng: Rng, field: Field, shape: Sent) -> Read {
  Read {
    producer: field.producer,
    message: field.message,
    field: field.field,
    type: if shape.type == "integer" and rng.below(2) == 0 { "number" } else { shape.type },
    optional: shape.optional or rng.below(3) == 0,
    handles: if rng.below(3) != 0 { shape.choices } else { none },
    needs: if rng.below(3) != 0 { shape.choices } else { none },
  }
}

fn patch_of(version: Str, number: Int = 1) -> Text { "{version}.{number}" }

// A patch reads less, and may drop a field. So it can often run beside its version.
fn draw_patch(edit rng: Rng, take declared: Declared) -> Declared {
  declared.reads.retain(_ => rng.below(3) != 0)
  for _, edit fields in declared.sends { fields.retain((_, _) => rng.below(12) != 0) }
  declared
}

// Versions of the same number suit each other, and each differs from the one before. So
// every verdict is common.
pub fn draw_catalog(edit rng: Rng) -> Catalog {
  var catalog = Catalog(), shapes = Map<Field, Sent>()
  for version in versions {
    for service in services { catalog[(service, version)] = Declared {} }
    for field in all_fields() {
      if not shapes.has(field) or rng.below(2) == 0 { shapes[field] = draw_shape(edit rng) }
      if rng.below(6) == 0 { continue }

      shape = shapes[field]
      catalog[(field.producer, version)].sends.get_or_insert(field.message, Map())[field.field] =
        shape
      for consumer in services {
        if rng.below(7) != 0 { continue }
        catalog[(consumer, version)].reads.push(draw_read(edit rng, field, shape))
      }
    }

    for service in services {
      for number in 1..=2 {
        catalog[(service, patch_of(version, number))] =
          draw_patch(edit rng, catalog[(service, version)])
      }
    }
  }

  catalog
}

// A list of one to four versions, in any order. Most are alike.
fn draw_list(edit rng: Rng, usual: Str) -> Versions {
  var names: List<Text> = [usual, patch_of(usual)]
  if rng.below(4) == 0 {
    other = versions[rng.below(3)]
    names.push_unique(other)
    if rng.below(2) == 0 { names.push_unique(patch_of(other)) }
  } else if rng.below(2) == 0 {
    names.push(patch_of(usual, 2))
  }

  rng.shuffle(edit names)
  if rng.below(6) == 0 { names.truncate(1) }
  :list(names)
}

// Most steps go to the same version, alone or in a list. The rest go to any, or stop their service.
pub fn draw_steps(edit rng: Rng) -> List<Step> {
  usual = versions[rng.below(3)]
  var steps = List<Step>()
  for service in services {
    match rng.below(12) {
      0 | 1 => {}
      2 => steps.push(Step { service, version: none })
      3 => steps.push(Step { service, version: :one(versions[rng.below(3)]) })
      4..=7 => steps.push(Step { service, version: draw_list(edit rng, usual) })
      else => steps.push(Step { service, version: :one(usual) })
    }
  }

  rng.shuffle(edit steps)
  steps
}

// Each service reads only its own messages, so no step waits for another.
pub fn draw_self_readers(edit rng: Rng) -> Catalog {
  var catalog = draw_catalog(edit rng)
  for (service, _), edit declared in catalog {
    declared.reads.retain(read => read.producer == service)
  }

  catalog
}

// Each service goes to a version and one or both of its patches, so most overlaps have over four.
pub fn draw_crowded_steps(edit rng: Rng) -> List<Step> {
  var steps = List<Step>()
  for service in services {
    version = versions[rng.below(3)]
    var names: List<Text> = [patch_of(version), version]
    if rng.below(4) != 0 { names.push(patch_of(version, 2)) }
    steps.push(Step { service, version: :list(names) })
  }

  rng.shuffle(edit steps)
  steps
}

// What a manager who saw `seen` expects of some of the services, whether or not they're to change.
pub fn draw_expected(edit rng: Rng, seen: Running) -> List<Step> {
  var expected = List<Step>()
  for service in services {
    if rng.below(2) == 0 { continue }
    var names = model.versions_of(seen, service)
    rng.shuffle(edit names)
    version: Versions? = match names {
      [] => none
      [name] if rng.below(2) == 0 => :one(name)
      else => :list(names)
    }

    expected.push(Step { service, version })
  }

  rng.shuffle(edit expected)
  expected
}

const verdicts: List<Text> = ["safe", "breaks_consumers", "no_safe_order"]

const problems: List<Text> = [
  "producer_not_running", "not_sent", "wrong_type", "may_be_absent", "any_text", "unhandled_choice",
  "missing_choice",
]

const situations: List<Text> = [
  "reordered",
  "a step to several",
  "a break by one of several",
  "a conflict with one of several",
  "a wait that's on no cycle",
  "an overlap",
  "an overlap of too many",
  "an overlap that would break",
]

// The verdict, problems and situations that a plan exercises.
fn cases_in(catalog: Catalog, running: Running, steps: List<Step>) -> List<Text> {
  plan = model.plan(catalog, running, Running(), steps)
  var cases = [plan.verdict] + plan.breaks.map(broken => broken.problem)
  if plan.verdict == "safe"
      and plan.order.map(step => step.service) != steps.map(step => step.service) {
    cases.push("reordered")
  }

  if plan.order.any(step => step.version is some(:list(_))) { cases.push("a step to several") }
  if plan.breaks.any(broken => broken.producer_version is not none) {
    cases.push("a break by one of several")
  }

  if plan.conflicts.any(conflict => conflict.breaks.producer_version is not none) {
    cases.push("a conflict with one of several")
  }

  if 0 < plan.conflicts.size < model.clashes(catalog, running, steps).size {
    cases.push("a wait that's on no cycle")
  }

  rolling = model.rolling_plan(catalog, running, plan)
  if rolling.order.size > plan.order.size { cases.push("an overlap") }
  both = Set.of(running + model.after_steps(running, steps))
  for service in rolling.at_once else [] {
    count = both.count(((name, _)) => name == service)
    cases.push(if count > 4 { "an overlap of too many" } else { "an overlap that would break" })
  }

  cases
}

// Otherwise the comparison could pass while it tried next to nothing.
test "every verdict and every problem is drawn often" {
  var counts = Map<Text, Int>(), rng = random.new(1)
  for _ in 0..50 {
    catalog = draw_catalog(edit rng)
    var running = Running()
    for _ in 0..20 {
      steps = draw_steps(edit rng)
      for case in Set.of(cases_in(catalog, running, steps)) { counts.increment(case) }
      after = model.after_steps(running, steps)
      if model.broken(catalog, after).is_empty() { running = after }
    }
  }

  expect counts.keys().sorted() == (verdicts + problems + situations).sorted()
  expect counts.all((_, count) => count >= 10)
}

test "overlaps of over four versions are drawn often, both with breaks and without" {
  var harmful = 0, harmless = 0, rng = random.new(1)
  for _ in 0..50 {
    catalog = draw_self_readers(edit rng)
    running = model.after_steps(Running(), draw_crowded_steps(edit rng))
    if not model.broken(catalog, running).is_empty() { continue }

    steps = draw_crowded_steps(edit rng)
    both = Set.of(running + model.after_steps(running, steps))
    plan = model.rolling_plan(catalog, running, model.plan(catalog, running, Running(), steps))
    for service in plan.at_once else [] {
      if both.count(((name, _)) => name == service) <= 4 { continue }
      would_break = (plan.overlap_breaks else []).any(broken => broken.consumer == service)
      if would_break { harmful += 1 } else { harmless += 1 }
    }
  }

  expect harmful >= 10 and harmless >= 10
}
