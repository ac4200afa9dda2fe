# Who Reads This Field

An HTTP schema registry that judges a proposed change by what the consumers running in an environment
read. It names every reader that would break, orders the deployments so that none does, and lists the
fields that nobody reads.

## Running it

    stet build
    ENGINEER_TOKENS=eve:eve-token-0123456789 MANAGER_TOKENS=max:[REDACTED] tmp/main

Each variable is a list of `name:token` pairs, separated by commas. Choose your own random tokens.
If a token is repeated, in one list or across the two, the server exits with 2 before it touches any data.
One name may have a different token in each list.
`HOST` (127.0.0.1), `PORT` (8080) and `DATA` (the folder `data`) are optional.

Data from a build that recorded one version of each service is upgraded as it opens. To go back to such
a build, you'll need a backup from before the upgrade.

## An example

    api() { curl -s -w '\n' -H 'Authorization: Bearer [REDACTED]' "127.0.0.1:8080$@"; }

    # Version 2 of orders drops `fax`, which version 1 of billing reads.
    api /services/orders/versions/1 -X PUT --json '{"sends": {"OrderPlaced": {
      "id": {"type": "string"}, "fax": {"type": "string"}, "note": {"type": "string"}}}}'
    api /services/orders/versions/2 -X PUT --json '{"sends": {"OrderPlaced": {
      "id": {"type": "string"}, "note": {"type": "string"}}}}'
    api /services/billing/versions/1 -X PUT --json '{"reads": [
      {"producer": "orders", "message": "OrderPlaced", "field": "fax", "type": "string"}]}'
    api /services/billing/versions/2 -X PUT --json '{"reads": [
      {"producer": "orders", "message": "OrderPlaced", "field": "id", "type": "string"}]}'
    api /environments/production/deployments --json '{"changes": {"orders": "1", "billing": "1"}}'

    api '/environments/production/readers?producer=orders&message=OrderPlaced&field=fax'
    # {"readers":[{"consumer":"billing","version":"1"}]}

    api /environments/production/deployments --json '{"changes": {"orders": "2"}}'
    # {"error":"breaks_consumers","message":"Nothing was recorded.","breaks":[{"consumer":"billing",
    #  "version":"1","producer":"orders","message":"OrderPlaced","field":"fax","problem":"not_sent",
    #  "detail":"it wouldn't be sent"}]}

    api /environments/production/plan --json '{"changes": {"orders": "2", "billing": "2"}}'
    # {"verdict":"safe","order":[{"service":"billing","version":"2"},{"service":"orders","version":"2"}],
    #  "breaks":[],"conflicts":[],"unused":[{"producer":"orders","message":"OrderPlaced","field":"note"}]}

## A canary

Record every version that has an instance running. Add one before its first instance starts, and take one
off after its last has stopped. This goes on from the example:

    # Start a canary of billing 2.
    api /environments/production/deployments --json '{"changes": {"billing": ["1", "2"]}}'
    # {"running":{"billing":["1","2"],"orders":"1"}}

    # billing 1 still reads `fax`, so even a canary of orders 2 is refused.
    api /environments/production/deployments --json '{"changes": {"orders": ["1", "2"]}}'
    # {"error":"breaks_consumers","message":"Nothing was recorded.","breaks":[{"consumer":"billing",
    #  "version":"1","producer":"orders","producer_version":"2","message":"OrderPlaced","field":"fax",
    #  "problem":"not_sent","detail":"it wouldn't be sent"}]}

    # The last instance of billing 1 has stopped. To roll back, you'd record "1" instead.
    api /environments/production/deployments --json '{"changes": {"billing": "2"}}'
    # {"running":{"billing":"2","orders":"1"}}

    # Now the canary of orders 2 can start, and later take over.
    api /environments/production/deployments --json '{"changes": {"orders": ["1", "2"]}}'
    # {"running":{"billing":"2","orders":["1","2"]}}
    api /environments/production/deployments --json '{"changes": {"orders": "2"}}'
    # {"running":{"billing":"2","orders":"2"}}

Queued messages aren't counted. But a manager can keep a producer's old version on record until its queue
drains, and until then a consumer that those messages would break is refused.

## A rolling plan

With `"rolling": true`, a plan also gives the list to record while old and new run side by side. This goes
on from the canary, and rolls both services back:

    api /environments/production/plan --json '{"changes": {"billing": "1", "orders": "1"}, "rolling": true}'
    # {"verdict":"safe","order":[{"service":"orders","version":["1","2"]},{"service":"orders","version":"1"},
    #  {"service":"billing","version":["1","2"]},{"service":"billing","version":"1"}],"breaks":[],
    #  "conflicts":[],"unused":[{"producer":"orders","message":"OrderPlaced","field":"note"}],"at_once":[],
    #  "overlap_breaks":[]}

A change that both starts a version and stops one becomes two steps. The first, the overlap, has all the
versions that run and all that are proposed. The second has just those proposed. Any other change is one step.

There's no overlap if it would have more than four versions, or if the service reads its own messages and
one of those versions would break another. The change then stays one step, and `at_once` names the service,
in the order of the steps. The verdict is still `safe`, since the service can be stopped and then started.

For each service in `at_once`, in that order, `overlap_breaks` has the breaks there would be at that step if
all of its running and proposed versions ran together, even if they're more than four. They're written and
ordered as a refused deployment's are. If a service has none, its versions are just too many to record.
Both lists are empty unless the verdict is `safe`, and a plain plan has neither.

## Following a plan

A plan reserves nothing, and a step replaces all of a service's versions. So read what runs, then plan, and
record each step with `expect`. This goes on from the rolling plan:

    api /environments/production
    # {"running":{"billing":"2","orders":"2"}}

    api /environments/production/plan --json '{"changes": {"orders": "1"}, "rolling": true}'
    # {"verdict":"safe","order":[{"service":"orders","version":["1","2"]},{"service":"orders","version":"1"}],…

    # A service's first step expects what you read, and its second expects the first.
    api /environments/production/deployments --json '{"changes": {"orders": ["1", "2"]}, "expect": {"orders": "2"}}'
    # {"running":{"billing":"2","orders":["1","2"]}}
    api /environments/production/deployments --json '{"changes": {"orders": "1"}, "expect": {"orders": ["1", "2"]}}'
    # {"running":{"billing":"2","orders":"1"}}

    # Another manager still goes by what they read earlier. They have to read and plan again.
    api /environments/production/deployments --json '{"changes": {"orders": ["1", "2"]}, "expect": {"orders": "2"}}'
    # {"error":"not_as_expected","message":"Nothing was recorded.","running":{"billing":"2","orders":"1"}}

`expect` has the form of `changes`, with `null` for a service that isn't running. It may name any service,
changed or not. If one doesn't run exactly those versions, the reply is 409 `not_as_expected`, with all that
runs there. That comes before 422 and `breaks_consumers`. A service that `expect` doesn't name isn't checked,
so a deployment without it can take another manager's canary off the record.

## Routes

`:env` is `testing` or `production`. Every route but `GET /healthz` needs a bearer token. In a query,
write a name's `+` as `%2B`. A body may be up to 256 KiB, or 320 KiB for a contract, or else it gets 413.

| Route | What it does |
|-|-|
| `PUT /services/:service/versions/:version` | Registers a contract. 201, or 200 for the same one again in any order, or 409 for a different one |
| `GET /services/:service/versions/:version` | Shows it |
| `DELETE /services/:service/versions/:version` | Removes it, or 409 if it's among those that run in either environment. Managers only |
| `GET /versions?service=&limit=&from=` | Lists versions. All three are optional, and `from` takes a page's `next` |
| `GET /environments/:env` | Shows what runs |
| `GET /environments/:env/readers?producer=&message=&field=` | Names the versions running there that read a field, by consumer and then version, or 404 if no version there sends it |
| `GET /environments/:env/unused` | Lists the fields that are sent there, and that no consumer running in either environment declares |
| `POST /environments/:env/plan` | Judges `changes`, and records nothing. `rolling` is optional |
| `POST /environments/:env/deployments` | Records `changes` all at once, or 409 with the `breaks`. `expect` is optional. Managers only |

`changes` maps each service to a version, to a list of one to four different versions, or to `null` to stop
it. Just those then run, in place of all that ran before. Any other list gets 400, and a version that isn't
registered gets 422. In a reply, one version is a string, and several are a list that's sorted by bytes, so
`10` comes before `2`.

Each service's change is one step, unless the plan is rolling. A plan's `verdict` is one of:

- `safe`: take the steps in `order`.
- `breaks_consumers`: the readers in `breaks` would be broken once every change was made.
- `no_safe_order`: the end is fine, but some steps wait for each other. Each of the `conflicts` says
  that taking `step` `before` another `breaks` a reader. Release a version that sends both the old and
  the new fields first, or deploy those services together.

## Contracts

A contract has `sends`, `reads` or both, with up to 1,000 fields in each. A field's `type` is `string`,
`integer`, `number`, `boolean` or `object` (whose contents aren't described). Name nested fields by their
paths, such as `items[].price`, and don't list their parents too.

A contract may be up to 320 KiB, both as it's sent and as it would be shown, with its defaults written out.
Over either, it gets 413 `too_large`. So what's shown can be sent to another registry.

Any instance may receive any instance's message. So each running version of a consumer has to be satisfied
by each running version of the producer, even if they're the same service. For each field that it reads:

| The rule | The `problem` if it's broken |
|-|-|
| The producer is running, and sends the field | `producer_not_running`, `not_sent` |
| The types are the same, or an `integer` is read as a `number` | `wrong_type` |
| If the producer says `"optional": true`, so does the consumer | `may_be_absent` |
| If the consumer lists the strings that it `handles`, the producer lists `choices`, all among them | `any_text`, `unhandled_choice` |
| If the consumer lists strings that it `needs`, the producer's `choices`, if any, have them all | `missing_choice` |

If the producer would run several versions, a break also has `producer_version`, the first in sorted order
that fails the read. The `problem` and `detail` are that version's.

No producer could satisfy a read whose `handles` is empty, or lacks a value that it `needs`. A contract
with such a read gets 400 `bad_request`, whose `field` names the first one, as in `reads[1]`.

## What's proved, and what isn't

All of this is about what contracts declare, and what's recorded as running. A step counts as happening all
at once, so a service's old and new versions are judged against each other only if a step lists them
together. In a plain plan, or for a service in `at_once`, `safe` doesn't say that they can run side by side.
For a service in `at_once`, look at `overlap_breaks`.

**Proved for every route,** including any that's added later, and also checked on every save:

- In both environments, each running version of every consumer is satisfied by each running version of
  its producers. That's true of an empty registry, and no change can make it false.
- A contract is never edited, and a running version is never removed. But once a version is removed,
  its name can be registered again with another contract.
- Only a caller with the manager's role changes what runs.

**Proved for every route,** with no check as it saves: each read in a new contract could be satisfied by
some producer. That's about each read alone, so the contract as a whole may still be unable to run.

**Checked on every save,** but not proved: a new contract would be shown in at most 320 KiB.

**Proved of each answer.** The unused fields count the consumers in both environments. Everything else is
about just the environment that was asked about:

- A read is satisfied exactly when it passes the table under Contracts. The producer then declares no value
  that the consumer rules out. That says nothing of what's inside an `object`.
- A deployment is `not_as_expected` exactly when a service in `expect` doesn't run just those versions. The
  answer then has all that runs, and nothing changes. So if `expect` names a service, no version of it is
  taken off the record that `expect` doesn't list.
- Any other deployment of registered versions is accepted exactly when every consumer would be satisfied
  after it. Then just the proposed changes are made, in just that environment. Otherwise nothing changes.
- The `breaks` are exactly the reads that wouldn't be satisfied, once for each version of a reader. Each is
  about the first version of the producer that fails the read, and has the first `problem` in the table
  that applies. It names that version only if the producer would run several.
- A plain plan's order has each change once, and leaves every running version satisfied after each step.
  A step goes ahead of one that was proposed before it only if taking that one would break a consumer.
- A rolling plan takes the services in the plain plan's order, and each one's last step is what was proposed
  for it. Every running version is satisfied after each step, including the overlaps.
- A rolling plan's overlaps and `at_once` are exactly as described above, though the limit of four is only
  tested. Its verdict, breaks, conflicts and unused fields are the plain plan's. A plain plan has no `at_once`
  or `overlap_breaks`.
- A service in `at_once` has no `overlap_breaks` exactly when its old and new versions would all be satisfied
  side by side at that step. The list has each version and field that would break, and no other. Its order,
  that nothing is repeated, and each `problem` and `producer_version` are only tested.
- `no_safe_order` is the verdict only if no order of those changes is safe.
- Each of the `conflicts` is a real break when `step` is taken before the other, and is listed once.
  None is missing among the steps that were found to wait for each other in a cycle. Finding those cycles
  is only tested.
- A field's readers are exactly the running versions that declare it, each listed once. Their order is
  only tested.
- The unused fields are exactly those that any version sends there and that no version running in either
  environment declares, each listed once. In a plan, they're those that would be sent after the changes,
  and that no running or proposed version declares.

**Where the proofs stop.** They cover working out an answer from the stored data (src/answers.stet,
src/rolling.stet, src/overlap.stet, src/proposals.stet and src/reports.stet). It's only tested that a
contract is stored as it was sent, and that a route passes on the environment, changes, `expect` and
`rolling` that it was given. The proofs trust the store to make one change at a time, and to keep it. They
don't rule out a crash, or a request that runs out of time or memory.

**Only tested:**

- Reading requests, the handlers that pass them on, statuses and JSON. The server is compared with a
  model that tries every order, on random registries with types, optional fields, choices, two messages
  and up to four versions at once. It checks plain and rolling plans, deployments, what runs, readers and
  unused fields, in both environments, and deployments that expect what ran at an earlier moment. It also
  checks `overlap_breaks`, in order, where old and new come to over four versions.
- Finding the cycles, by that model and on every way that four steps can wait for each other.
- Registering a version again, on random contracts that are reordered or differ in one thing.
- That a contract is accepted again as it's shown, on random ones at the limit, with every kind of escape.
  The limits on a body are tested by examples.
- That a read gets 400 if no field could satisfy it, and otherwise 201, for every `handles` and `needs`
  of up to three values. And that a saved store which holds such a read still opens.
- By examples: which other contracts are refused, listing and removing versions, that only a manager
  removes one, which lists of versions and values of `expect` and `rolling` get 400, the wording of a
  `detail`, which token has which role, and that the server won't start with a token in both lists.
- That a store which was saved with one version of each service opens with the same versions running.
- By simulation: requests that race, including twenty deployments that expect the same, and that an
  acknowledged deployment outlasts crashes and disk faults.
- Size. The largest run, slow/largest.sh, has 500 services in each environment that each send and read
  1,000 fields. With one version of each, its slowest reply took 2 to 4 s, on a noisy machine. Four versions
  of each are 16 times as many pairs to judge. A deployment then took 2 to 4 s, and the slowest reply, with
  4 million conflicts, took 11 to 21 s. A rolling plan with an overlap of four for each service took 2 to 3 s,
  and one with 4 million `overlap_breaks` took 10 s. The run's largest process had about 8 GB at its peak.
  A plan's time also grows with the square of its steps: about 0.1 s for 2,000, and 6 s for 19,000.
