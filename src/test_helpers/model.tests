// A slow, plain registry, written from README.md and NOTES.md. It uses none of the server's code or
// types, and tries every order where the server works one out.
import json { Json }

pub data Sent { type: Text, optional: Bool = false, choices: List<Text>? = none }

pub data Read {
  producer: Text,
  message: Text,
  field: Text,
  type: Text,
  optional: Bool = false,
  handles: List<Text>? = none,
  needs: List<Text>? = none,
}

pub data Declared { sends: Map<Text, Map<Text, Sent>> = Map(), reads: List<Read> = [] }
pub type Catalog = Map<(Text, Text), Declared>  // by service and version
pub type Running = List<(Text, Text)>           // each service and version that runs, sorted

pub type Versions = one(Text) | list(List<Text>)
pub Versions is Json { tag = :untagged }

pub fn Versions.names(self) -> List<Text> {
  match self {
    :one(name) => [name]
    :list(names) => names
  }
}

// How a reply writes these versions.
fn written(names: [Text]) -> Versions {
  if names.size == 1 { :one(names[0]) } else { :list(names.sorted()) }
}

// These are named as in the server's replies, so that those can be read into them.
pub data Step { service: Text, version: Versions? }
pub data Field { producer: Text, message: Text, field: Text }
pub data Reader { consumer: Text, version: Text }
pub data Conflict { step: Text, before: Text, breaks: Broken }

pub data Broken {
  consumer: Text,
  version: Text,
  producer: Text,
  producer_version: Text?,
  message: Text,
  field: Text,
  problem: Text,
}

pub data Plan {
  verdict: Text,
  order: List<Step> = [],
  breaks: List<Broken> = [],
  conflicts: List<Conflict> = [],
  unused: List<Field>,
  at_once: List<Text>? = none,
  overlap_breaks: List<Broken>? = none,
}

pub Declared is Json
pub Plan is Json
pub Step is Json
pub Field is Json
pub Reader is Json
pub Broken is Json
pub Conflict is Json

pub fn after_steps(running: Running, steps: [Step]) -> Running {
  var after = copy running
  for step in steps {
    after.retain(((service, _)) => service != step.service)
    versions = step.version else continue
    for version in versions.names() { after.push((step.service, version)) }
  }

  after.sorted()
}

// If what's expected already runs, then taking it as steps would change nothing.
pub fn is_as_expected(running: Running, expected: [Step]) -> Bool {
  after_steps(running, expected) == running
}

pub fn versions_of(running: Running, wanted: Str) -> List<Text> {
  running.filter(((service, _)) => service == wanted).map(((_, version)) => version)
}

pub fn shown(running: Running) -> Map<Text, Versions> {
  var found = Map<Text, Versions>()
  for (service, _) in running { found[service] = written(versions_of(running, service)) }
  found
}

pub fn sent(catalog: Catalog, running: Running) -> List<Field> {
  var found = List<Field>()
  for (producer, version) in running {
    for message, fields in catalog[(producer, version)].sends {
      for field, _ in fields { found.push_unique(Field { producer, message, field }) }
    }
  }

  found
}

pub fn readers(catalog: Catalog, running: Running, field: Field) -> List<Reader> {
  var found = List<Reader>()
  for (consumer, version) in running {
    for read in catalog[(consumer, version)].reads {
      if (read.producer, read.message, read.field) == (field.producer, field.message, field.field) {
        found.push(Reader { consumer, version })
      }
    }
  }

  found
}

// `elsewhere` is what runs in the other environment.
pub fn unused(catalog: Catalog, running: Running, elsewhere: Running) -> List<Field> {
  sent(catalog, running).filter(field => {
    readers(catalog, running, field).is_empty() and readers(catalog, elsewhere, field).is_empty()
  })
}

fn problem(producer: Declared, read: Read) -> Text? {
  fields = producer.sends.get(read.message) else return "not_sent"
  shape = fields.get(read.field) else return "not_sent"
  if shape.type != read.type and "{shape.type} as {read.type}" != "integer as number" {
    return "wrong_type"
  }

  if shape.optional and not read.optional { return "may_be_absent" }
  if read.handles is some(handled) {
    choices = shape.choices else return "any_text"
    if choices.any(choice => not handled.has(choice)) { return "unhandled_choice" }
  }

  if read.needs is some(needed) and shape.choices is some(choices) {
    if needed.any(choice => not choices.has(choice)) { return "missing_choice" }
  }

  none
}

// Whether a producer that sent the field like this would satisfy the read.
pub fn satisfies(shape: Sent, read: Read) -> Bool {
  sends = Map.of_pairs([(read.message, Map.of_pairs([(read.field, shape)]))])
  problem(Declared { sends }, read) is none
}

// The read's problem, and the producer's version if the break names one.
fn fault(catalog: Catalog, running: Running, read: Read) -> (Text, Text?)? {
  versions = versions_of(running, read.producer)
  if versions.is_empty() { return ("producer_not_running", none) }

  for version in versions {
    found = problem(catalog[(read.producer, version)], read) else continue
    return (found, if versions.size > 1 { some(version) } else { none })
  }

  none
}

pub fn broken(catalog: Catalog, running: Running) -> List<Broken> {
  var found = List<Broken>()
  for (consumer, version) in running {
    for read in catalog[(consumer, version)].reads {
      (code, producer_version) = fault(catalog, running, read) else continue
      found.push(Broken {
        consumer,
        version,
        producer: read.producer,
        producer_version,
        message: read.message,
        field: read.field,
        problem: code,
      })
    }
  }

  found
}

// Tries the steps that were proposed first before the others.
fn first_safe_order(catalog: Catalog, running: Running, steps: [Step]) -> List<Step>? {
  if steps.is_empty() { return [] }

  for step in steps {
    next = after_steps(running, [step])
    if not broken(catalog, next).is_empty() { continue }
    rest = first_safe_order(catalog, next, steps.filter(other => other != step)) else continue
    return [Step { ..step, version: step.version.map(asked => written(asked.names())) }] + rest
  }

  none
}

// What each step would break if it were taken before all the others.
pub fn clashes(catalog: Catalog, running: Running, steps: [Step]) -> List<Conflict> {
  steps.flat_map(step => {
    broken(catalog, after_steps(running, [step])).map(breaks => Conflict {
      step: step.service,
      before: if breaks.consumer == step.service { breaks.producer } else { breaks.consumer },
      breaks,
    })
  })
}

fn leads_to(waits: [Conflict], from: Str, to: Str) -> Bool {
  from == to or waits.any(wait => {
    wait.step == from and leads_to(waits.filter(other => other.step != from), wait.before, to)
  })
}

pub fn plan(catalog: Catalog, running: Running, elsewhere: Running, steps: [Step]) -> Plan {
  after = after_steps(running, steps)
  unread =
    unused(catalog, after, elsewhere).filter(field => readers(catalog, running, field).is_empty())
  breaks = broken(catalog, after)
  if not breaks.is_empty() {
    return Plan { verdict: "breaks_consumers", breaks, unused: unread }
  }

  if first_safe_order(catalog, running, steps) is some(order) {
    return Plan { verdict: "safe", order, unused: unread }
  }

  waits = clashes(catalog, running, steps)
  conflicts = waits.filter(wait => leads_to(waits, wait.before, wait.step))
  Plan { verdict: "no_safe_order", conflicts, unused: unread }
}

// Judges each overlap against all that would run at that moment.
pub fn rolling_plan(catalog: Catalog, running: Running, plain: Plan) -> Plan {
  var order = List<Step>(), at_once = List<Text>(), overlap_breaks = List<Broken>()
  for step in plain.order {
    now = after_steps(running, order)
    before = versions_of(now, step.service)
    after = versions_of(after_steps(now, [step]), step.service)
    started = after.filter(version => not before.has(version))
    stopped = before.filter(version => not after.has(version))
    if not started.is_empty() and not stopped.is_empty() {
      overlap = Step { service: step.service, version: written(before + started) }
      breaks = broken(catalog, after_steps(now, [overlap]))
      if before.size + started.size <= 4 and breaks.is_empty() {
        order.push(overlap)
      } else {
        at_once.push(step.service)
        overlap_breaks.append(breaks)
      }
    }

    order.push(step)
  }

  Plan { ..plain, order, at_once, overlap_breaks }
}
