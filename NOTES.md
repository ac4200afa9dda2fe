# Notes

## Open questions about the spec
- **Can a deployment be blocked by the consumer that it starts?** The spec says that only a consumer
  running in the environment blocks a change. We judge the consumers that would run after it, so a
  new consumer is refused until what it reads is sent. Otherwise it would be running and unsatisfied.
- **Can a manager record a release that breaks a consumer,** as after an emergency? No: there's no
  override, since no order could be offered from a broken start. They can record the consumer as stopped.
- **Can two versions of a service run in one environment,** as with a canary? We assume not. Nor do we
  count messages that an earlier version left in a queue.
- **What is a choice that a consumer relies on?** It may handle only some values, or need some to keep
  coming. A consumer can declare either or both.
- **Does a plan list the fields that are unused before it, or after it?** We list only those that are
  both, so nothing on the list is read by a consumer that's still running.
- **May a removed version's name be registered again, with another contract?** We allow it, so a manager
  can undo a mistake. But a rollback to that name is then judged by the new contract, and any engineer
  can supply that. The alternative is to retire the name for good.
- **Does reading an `object` count as reading what's inside it?** No: paths have to match exactly. So a
  change inside an `object` goes unseen, and a producer that goes from `buyer` to `buyer.email` has to be
  deployed together with its readers, even if its messages are the same.
- **Does a producer that lists no `choices` meet a consumer's `needs`?** We say so, as it may send any
  text. So dropping a needed choice is refused, but dropping the whole list isn't. The alternative is to
  refuse both, as we do for `handles`.

## Rules that must always hold
1. No recorded deployment breaks a running consumer, even when managers record at the same time.
2. A consumer in one environment never blocks or reorders a change in the other. A refusal names every
   reader that would break, and the field.
3. Every step of an offered order leaves all running consumers satisfied, and the steps are exactly the
   changes that were proposed.
4. If there's a safe order, one is offered.
5. A field that's sent is listed as unused exactly when it's declared by no consumer that runs in either
   environment, and by none that the plan proposes.
6. What a registered version sends and reads never changes, and it can't be removed while it runs.
7. Only release managers change what's recorded as running, and what was acknowledged isn't lost.
8. For each read in a newly registered contract, there's some way to send the field that would satisfy it.

## Other rules
- A message belongs to its producer. Two services' messages of the same name have nothing in common.
- A field that's read as `optional` still counts as read, and its producer can't drop it.
- A field has one break for each reader, with the first problem in README.md's table that applies.
- Of the steps that are ready, the one that was proposed first goes first. A change to what already runs
  is still a step.
- A plan reserves nothing. Each deployment is judged again as it's recorded.
- A recorded deployment is judged only by where it ends, so changes with no safe order can be recorded together.
- Any engineer may register any service, and read everything. Token holders are trusted, and have no quota.
- Two contracts are the same if they differ only in order, or in whether a default is written out.
- Saved data may hold a contract with a read that no field could satisfy. That version can be shown, listed
  and removed, and plans judge it like any other. Sending it again gets 400.
- Names are case-sensitive. A service's, version's or message's is 1 to 100 letters, digits or `._-+`,
  and starts with a letter or digit. A field's name or a choice is at most 200 bytes.
