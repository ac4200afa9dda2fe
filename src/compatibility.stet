// Whether a field, as its producer sends it, suits a consumer that reads it.
import ./contract { Choice, FieldType, Read, Shape }

pub type Problem =
  | producer_not_running
  | not_sent
  | wrong_type(FieldType)  // what's sent
  | may_be_absent
  | any_text                  // The consumer handles only some values, and the producer lists none.
  | unhandled_choice(Choice)  // It's sent, and the consumer doesn't handle it.
  | missing_choice(Choice)    // The consumer needs it, and it isn't sent.

// Returns the first reason why the field would break the consumer, if there is one.
pub fn mismatch(shape: Shape, read: Read) -> Problem? {
  claim (result is none) == suits(shape, read)
  claim if result is some(problem) { is_first_problem(problem, shape, read) }

  is_widened = shape.type is :integer and read.type is :number
  if shape.type != read.type and not is_widened { return :wrong_type(shape.type) }
  if shape.optional and not read.optional { return :may_be_absent }

  sent = shape.choices else return if read.handles is none { none } else { :any_text }
  if read.handles is some(handled) and first_outside(sent, handled) is some(choice) {
    return :unhandled_choice(choice)
  }

  if read.needs is some(needed) and first_outside(needed, sent) is some(choice) {
    return :missing_choice(choice)
  }

  none
}

pub fn can_be_met(read: Read) -> Bool {
  claim result == is_satisfiable(read)

  if read.handles?.size == 0 { return false }  // A producer's choices can't be empty.

  // If any field suits it, so does a required one whose choices are just those that it handles.
  mismatch(Shape { type: read.type, choices: read.handles }, read) is none
}

fn first_outside(choices: Set<Choice>, allowed: Set<Choice>) -> Choice? {
  claim (result is none) == every choice in choices { allowed.has(choice) }
  claim if result is some(choice) { choices.has(choice) and not allowed.has(choice) }

  for choice in choices {
    if not allowed.has(choice) { return choice }
  }

  none
}

// The rules, as README.md gives them.
pub spec fn suits(shape: Shape, read: Read) -> Bool {
  type_suits(shape, read)
    and presence_suits(shape, read)
    and is_all_handled(shape, read)
    and has_all_needed(shape, read)
}

// Whether there's some way to send the field that would suit the consumer.
pub spec fn is_satisfiable(read: Read) -> Bool {
  any shape: Shape { suits(shape, read) }
}

spec fn type_suits(shape: Shape, read: Read) -> Bool {
  shape.type == read.type or (shape.type is :integer and read.type is :number)
}

spec fn presence_suits(shape: Shape, read: Read) -> Bool { read.optional or not shape.optional }

spec fn is_all_handled(shape: Shape, read: Read) -> Bool {
  if read.handles is some(handled) {
    shape.choices is some(sent) and every choice in sent { handled.has(choice) }
  }
}

spec fn has_all_needed(shape: Shape, read: Read) -> Bool {
  if read.needs is some(needed) and shape.choices is some(sent) {
    every choice in needed { sent.has(choice) }
  }
}

// Whether the problem is true of the field, and the field keeps the rules that come before it.
pub spec fn is_first_problem(problem: Problem, shape: Shape, read: Read) -> Bool {
  only_choices_differ = type_suits(shape, read) and presence_suits(shape, read)
  match problem {
    :producer_not_running | :not_sent => false
    :wrong_type(sent) => sent == shape.type and not type_suits(shape, read)
    :may_be_absent => type_suits(shape, read) and not presence_suits(shape, read)
    :any_text => only_choices_differ and read.handles is not none and shape.choices is none
    :unhandled_choice(choice) =>
      only_choices_differ and is_only_in(choice, shape.choices, read.handles)
    :missing_choice(choice) => only_choices_differ
      and is_all_handled(shape, read)
      and is_only_in(choice, read.needs, shape.choices)
  }
}

spec fn is_only_in(choice: Choice, one: Set<Choice>?, other: Set<Choice>?) -> Bool {
  one is some(these) and these.has(choice) and other is some(those) and not those.has(choice)
}

// What a field can hold in one message.
pub type Value = absent | text(Choice) | whole_number | fraction | flag | object

spec fn is_allowed(value: Value, type: FieldType, optional: Bool, only: Set<Choice>?) -> Bool {
  match value {
    :absent => optional
    :text(text) => type is :string and (if only is some(choices) { choices.has(text) })
    :whole_number => type is :integer | :number
    :fraction => type is :number
    :flag => type is :boolean
    :object => type is :object
  }
}

// The harm that the rule is there to stop: a consumer gets a value that it can't handle, or waits
// for one that can never come.
pub proof fn no_message_surprises_a_consumer(shape: Shape, read: Read, value: Value) {
  require suits(shape, read)

  spec may_be_sent = is_allowed(value, shape.type, shape.optional, shape.choices)
  claim if may_be_sent { is_allowed(value, read.type, read.optional, read.handles) }
  claim if value is :text(text) and read.needs is some(needed) and needed.has(text) { may_be_sent }
}
