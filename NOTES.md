# Notes

## Open questions about the spec
None.

## Rules that must always hold
1. After every recorded deployment, each running version of every consumer is satisfied by each running
   version of its producers, even when managers record at the same time.
2. A consumer in one environment never blocks or reorders a change in the other. A refusal names every
   version of a reader that would break, and the field.
3. Every step of an offered order leaves all running consumers satisfied, as in rule 1, and the steps are
   exactly the changes that were proposed, one for each service. A rolling plan adds only overlaps, which
   have to leave all running consumers satisfied too.
4. If there's a safe order, one is offered.
5. A field that any version sends is listed as unused exactly when it's declared by no version that runs in
   either environment, and by none that the plan proposes.
6. What a registered version sends and reads never changes, and it can't be removed while it's among those
   that run in either environment.
7. Only release managers change what's recorded as running, and what was acknowledged isn't lost.
8. For each read in a newly registered contract, there's some way to send the field that would satisfy it.
9. A rolling plan takes the services in the same order as the plain plan, and each service's last step is
   exactly what was proposed for it.
10. A plan without `rolling` has no overlaps, `at_once` or `overlap_breaks`. The rest of a reply is the same
    either way.
11. A deployment is recorded only if what it expects runs at that moment, even when managers record at the
    same time.
12. A service in `at_once` has no `overlap_breaks` exactly when its old and new versions would all be
    satisfied side by side.
13. A change whose old and new versions can't run together stays one step in a rolling plan, and `at_once`
    names it. That doesn't stop the verdict from being `safe`, since the service can be stopped and started.
14. No token is both an engineer's and a manager's. The message that refuses one never shows the token.
15. Every registered contract is accepted again as it's shown, unless it has a read that no field could satisfy.

## Other rules
- A new consumer is refused until what it reads is sent.
- There's no override for a release that breaks a consumer. A manager can record the consumer as stopped.
- Up to four versions of a service run in an environment, and queued messages aren't counted.
- A step replaces all of a service's versions at once. Old and new block each other only if they're
  listed together, so a service may rename a field that only it reads, but not in a canary.
- A consumer may declare `handles`, `needs` or both.
- A plan's unused fields are unused both before and after it.
- A version that's registered, but neither runs nor is proposed, counts for nothing.
- A removed version's name may be registered again with another contract, since that's how a manager
  undoes a mistake.
- Paths match exactly, so reading an `object` isn't reading its parts.
- A producer that lists no `choices` may send any text, so it meets a consumer's `needs`.
- A message belongs to its producer. Two services' messages of the same name have nothing in common.
- A field that's read as `optional` still counts as read, and its producer can't drop it.
- A field has one break for each version of a reader. It's about the first version of the producer that
  fails the read, with the first problem in README.md's table that applies to that version.
- Of the steps that are ready, the one that was proposed first goes first. A change to what already runs
  is still a step.
- `rolling` is `true` or `false`. Anything else gets 400 `bad_request`, even `null`.
- A plan reserves nothing. Each deployment is judged again as it's recorded.
- A malformed `expect` gets 400 `bad_request`, even `null`, and an empty one checks nothing. A plan refuses
  it as an unknown name.
- `expect` compares only names. A version that isn't registered is just a mismatch, and `null` matches a
  service that nobody has registered.
- A recorded deployment is judged only by where it ends, so changes with no safe order can be recorded together.
- Any engineer may register any service, and read everything. Token holders are trusted, and have no quota.
- Two contracts are the same if they differ only in order, or in whether a default is written out.
- A contract that's sent in 256 KiB is never too large to show. One that is too large gets 413, even if it
  has a read that no field could satisfy, or its version is taken.
- Each read is judged alone at registration. So a contract that could never run is still registered, as
  when it reads both `buyer` and `buyer.email`, or a field of its own that it doesn't send. A plan names
  the field.
- Saved data may hold a contract with a read that no field could satisfy. That version can be shown, listed
  and removed, and plans judge it like any other. Sending it again gets 400.
- Names are case-sensitive. A service's, version's or message's is 1 to 100 letters, digits or `._-+`,
  and starts with a letter or digit. A field's name or a choice is at most 200 bytes.
