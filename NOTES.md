# Notes

## Rules that must always hold
1. After every recorded deployment, each running version of every consumer is satisfied by each running
   version of its producers, even when managers record at the same time.
2. A consumer in one environment never blocks or reorders a change in the other. A refusal names every
   version of a reader that would break, and the field.
3. If there's a safe order, one is offered, and every step of it leaves all running consumers satisfied.
   A plain plan's steps are exactly the proposed changes, one for each service. A rolling plan has the same
   steps in the same order, and adds only an overlap before some of them, `at_once` and `overlap_breaks`.
4. In a rolling plan, a change whose old and new versions can't run together stays one step, `at_once`
   names its service, and the verdict is still `safe`. That service has no `overlap_breaks` exactly when
   those versions would all be satisfied side by side.
5. A field that any version sends is listed as unused exactly when it's declared by no version that runs in
   either environment, and by none that the plan proposes.
6. What a registered version sends and reads never changes, and it can't be removed while it's among those
   that run in either environment.
7. For each read in a newly registered contract, there's some way to send the field that would satisfy it.
   Every registered contract is accepted again as it's shown, unless it has a read that fails that rule.
8. Only release managers change what's recorded as running, and what was acknowledged isn't lost.
9. A deployment is recorded only if what it expects runs at that moment, even when managers record at the
   same time.
10. No token is both an engineer's and a manager's. The message that refuses one never shows the token.

## Other rules
### Contracts
- Any engineer may register any service, and read everything. Token holders are trusted, and have no quota.
- Names are case-sensitive. A service's, version's or message's is 1 to 100 letters, digits or `._-+`,
  and starts with a letter or digit. A field's name or a choice is at most 200 bytes.
- Two contracts are the same if they differ only in order, or in whether a default is written out.
- A removed version's name may be registered again with another contract, since that's how a manager
  undoes a mistake.
- A contract that's sent in 256 KiB is never too large to show. One that is too large gets 413, even if it
  has a read that no field could satisfy, or its version is taken.
- Each read is judged alone at registration. So a contract that could never run is still registered, as
  when it reads both `buyer` and `buyer.email`, or a field of its own that it doesn't send. A plan names
  the field.
- Saved data may hold a contract with a read that no field could satisfy. That version can be shown, listed
  and removed, and plans judge it like any other. Sending it again gets 400.

### Reads
- A message belongs to its producer. Two services' messages of the same name have nothing in common.
- Paths match exactly, so reading an `object` isn't reading its parts.
- A producer that lists no `choices` may send any text, so it meets a consumer's `needs`.
- A field that's read as `optional` still counts as read, and its producer can't drop it.
- A version that's registered, but neither runs nor is proposed, counts for nothing.

### Plans and deployments
- There's no override for a release that breaks a consumer. A manager can record the consumer as stopped.
- A change to what already runs is still a step.
- `rolling` is `true` or `false`. Anything else gets 400 `bad_request`, even `null`.
- A malformed `expect` gets 400 `bad_request`, even `null`, and an empty one checks nothing. A plan refuses
  it as an unknown name.
- `expect` compares only names. A version that isn't registered is just a mismatch, and `null` matches a
  service that nobody has registered.
