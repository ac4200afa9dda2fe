# Notes

## Open questions about the spec
- **Can a deployment be blocked by the consumer that it starts?** The spec says that only a consumer
  running in the environment blocks a change. We judge the consumers that would run after it, so a
  new consumer is refused until what it reads is sent. Otherwise it would be running and unsatisfied.
- **Can a manager record a release that breaks a consumer,** as after an emergency? No: there's no
  override, since no order could be offered from a broken start. They can record the consumer as stopped.
- **Can two versions of a service run in one environment,** as with a canary? We assume not. Nor do we
  count messages that an earlier version left in a queue.
- **What is a choice that a consumer relies on?** It may handle only some values, or need some to keep
  coming. A consumer can declare either or both.
- **Does a plan list the fields that are unused before it, or after it?** We list only those that are
  both, so nothing on the list is read by a consumer that's still running.

## Rules that must always hold
1. No recorded deployment breaks a running consumer, even when managers record at the same time.
2. A change is blocked only by a consumer in that environment. The refusal names every reader that
   would break, and the field.
3. Every step of an offered order leaves all running consumers satisfied, and the steps are exactly the
   changes that were proposed.
4. If there's a safe order, one is offered.
5. A field is listed as unused exactly when no running consumer declares it.
6. What a version sends and reads never changes, and isn't forgotten while it runs.
7. Only release managers change what's recorded as running, and what was acknowledged isn't lost.
