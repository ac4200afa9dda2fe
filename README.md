# Who Reads This Field

It's hard to remove a field from a message when nobody knows who still uses it. This HTTP service keeps
track of that. Before you deploy, it names every service that your change would break, finds an order of
deployments in which none breaks, and lists the fields that nobody reads.

- A **producer** is a service that sends messages, and a **consumer** is one that reads fields from them.
  A service can be both.
- A **contract** says which fields one version of a service sends, and which it reads. Engineers register
  a contract for each version.
- An **environment** is a place where services run, either `testing` or `production`. Release managers
  record which versions run in each.

The registry deploys nothing itself. It refuses to record a deployment that would break a consumer which
runs in that environment.

## A first release

This example drops the field `fax` from a service called orders, although billing still reads it. Run
the commands in one shell, from the project's folder. The comments show the replies.

Start the server on empty data, with a token for an engineer and another for a release manager.

    stet build
    export ENGINEER_TOKENS=eve:eve-token-0123456789 MANAGER_TOKENS=max:[REDACTED]
    DATA=$(mktemp -d) tmp/main &
    curl -s --retry 5 --retry-connrefused -o /dev/null 127.0.0.1:8080/healthz
    api() { curl -s -w '\n' -H 'Authorization: Bearer [REDACTED]' "127.0.0.1:8080$@"; }

Register the contracts, each of which is sent back as the reply. Version 2 of orders drops `fax`, and
version 2 of billing no longer reads it.

    api /services/orders/versions/1 -X PUT --json '{"sends": {"OrderPlaced": {
      "id": {"type": "string"}, "fax": {"type": "string"}, "note": {"type": "string"}}}}'
    api /services/orders/versions/2 -X PUT --json '{"sends": {"OrderPlaced": {
      "id": {"type": "string"}, "note": {"type": "string"}}}}'
    api /services/billing/versions/1 -X PUT --json '{"reads": [
      {"producer": "orders", "message": "OrderPlaced", "field": "fax", "type": "string"}]}'
    api /services/billing/versions/2 -X PUT --json '{"reads": [
      {"producer": "orders", "message": "OrderPlaced", "field": "id", "type": "string"}]}'

Record what runs in production today, and ask who reads `fax` there.

    api /environments/production/deployments --json '{"changes": {"orders": "1", "billing": "1"}}'
    # {"running":{"orders":"1","billing":"1"}}
    api '/environments/production/readers?producer=orders&message=OrderPlaced&field=fax'
    # {"readers":[{"consumer":"billing","version":"1"}]}

Deploying orders 2 by itself is refused, and the reply names the consumer and the field.

    api /environments/production/deployments --json '{"changes": {"orders": "2"}}'
    # {"error":"breaks_consumers","message":"Nothing was recorded.","breaks":[{"consumer":"billing",
    #  "version":"1","producer":"orders","message":"OrderPlaced","field":"fax","problem":"not_sent",
    #  "detail":"it wouldn't be sent"}]}

So read what runs, and ask for a plan that changes both services. It says that billing has to go first,
and that nobody reads `note`.

    api /environments/production
    # {"running":{"billing":"1","orders":"1"}}
    api /environments/production/plan --json '{"changes": {"orders": "2", "billing": "2"}}'
    # {"verdict":"safe","order":[{"service":"billing","version":"2"},{"service":"orders","version":"2"}],
    #  "breaks":[],"conflicts":[],"unused":[{"producer":"orders","message":"OrderPlaced","field":"note"}]}

Record each step as you take it. A plan reserves nothing, so use `expect` to say what you believe is running.

    api /environments/production/deployments --json '{"changes": {"billing": "2"}, "expect": {"billing": "1"}}'
    # {"running":{"billing":"2","orders":"1"}}
    api /environments/production/deployments --json '{"changes": {"orders": "2"}, "expect": {"orders": "1"}}'
    # {"running":{"billing":"2","orders":"2"}}

Another manager who still goes by what ran earlier is now refused, and has to read and plan again.

    api /environments/production/deployments --json '{"changes": {"orders": "1"}, "expect": {"orders": "1"}}'
    # {"error":"not_as_expected","message":"Nothing was recorded.","running":{"billing":"2","orders":"2"}}

The next two sections go on from here. When you've finished, stop the server with `kill $!`.

## Canaries

Up to four versions of a service can run side by side, as when a canary tries one on a few instances.
Record every version that has an instance running. Add one before its first instance starts, and take it
off after its last has stopped.

    # Bring orders 1 back as a canary.
    api /environments/production/deployments --json '{"changes": {"orders": ["1", "2"]}, "expect": {"orders": "2"}}'
    # {"running":{"billing":"2","orders":["1","2"]}}

    # A message may come from either version, and orders 2 doesn't send `fax`. So billing 1 is refused.
    api /environments/production/deployments --json '{"changes": {"billing": ["1", "2"]}}'
    # {"error":"breaks_consumers","message":"Nothing was recorded.","breaks":[{"consumer":"billing",
    #  "version":"1","producer":"orders","producer_version":"2","message":"OrderPlaced","field":"fax",
    #  "problem":"not_sent","detail":"it wouldn't be sent"}]}

    # The canary's last instance has stopped. If it had taken over, you'd record "1" instead.
    api /environments/production/deployments --json '{"changes": {"orders": "2"}, "expect": {"orders": ["1", "2"]}}'
    # {"running":{"billing":"2","orders":"2"}}

Queued messages aren't counted. But a manager can keep a producer's old version on record until its queue
drains, and until then a consumer that those messages would break is refused. That version also still
counts as a reader until it's taken off, so its own producers can't drop the fields that it reads.

## Rolling plans

In a plain plan, a step replaces all of a service's versions at once, so its old and new versions aren't
judged against each other. With `"rolling": true`, a plan also gives the list to record while old and new
run side by side. This one rolls both services back.

    api /environments/production/plan --json '{"changes": {"billing": "1", "orders": "1"}, "rolling": true}'
    # {"verdict":"safe","order":[{"service":"orders","version":["1","2"]},{"service":"orders","version":"1"},
    #  {"service":"billing","version":["1","2"]},{"service":"billing","version":"1"}],"breaks":[],
    #  "conflicts":[],"unused":[{"producer":"orders","message":"OrderPlaced","field":"note"}],"at_once":[],
    #  "overlap_breaks":[]}

A change that both starts a version and stops one becomes two steps. The first, the overlap, has all the
versions that run and all that are proposed. The second has just those proposed. Any other change is one step.
When you record them, the first step expects what you read, and the second expects the overlap.

There's no overlap if it would have more than four versions, or if the service reads its own messages and
one of those versions would break another. The change then stays one step, and `at_once` names the service,
in the order of the steps. The verdict is still `safe`, since the service can be stopped and then started.

For each service in `at_once`, in that order, `overlap_breaks` has the breaks there would be at that step if
all of its running and proposed versions ran together, even if they're more than four. They're written and
ordered as a refused deployment's are. If a service has none, its versions are just too many to record.
Both lists are empty unless the verdict is `safe`, and a plain plan has neither.

## Reference

### Settings

`ENGINEER_TOKENS` and `MANAGER_TOKENS` are lists of `name:token` pairs, separated by commas. Choose your own
random tokens. If a token is repeated, in one list or across the two, the server exits with 2 before it
touches any data. One name may have a different token in each list. `HOST` (127.0.0.1), `PORT` (8080) and
`DATA` (the folder `data`) are optional.

Data from a build that recorded one version of each service is upgraded as it opens. To go back to such
a build, you'll need a backup from before the upgrade.

### Routes

`:env` is `testing` or `production`. Every route but `GET /healthz` needs a bearer token. In a query,
write a name's `+` as `%2B`. A body may be up to 256 KiB, or 320 KiB for a contract, or else it gets 413.

| Route | What it does |
|-|-|
| `PUT /services/:service/versions/:version` | Registers a contract. 201, or 200 for the same one again in any order, or 409 for a different one |
| `GET /services/:service/versions/:version` | Shows it |
| `DELETE /services/:service/versions/:version` | Removes it, or 409 if it's among those that run in either environment. Managers only |
| `GET /versions?service=&limit=&from=` | Lists versions. All three are optional. `limit` is 1 to 1,000 (200 by default), and `from` takes a page's `next` |
| `GET /environments/:env` | Shows what runs |
| `GET /environments/:env/readers?producer=&message=&field=` | Names the versions running there that read a field, by consumer and then version, or 404 if no version there sends it |
| `GET /environments/:env/unused` | Lists the fields that are sent there, and that no consumer running in either environment declares |
| `POST /environments/:env/plan` | Judges `changes`, and records nothing. `rolling` is optional |
| `POST /environments/:env/deployments` | Records `changes` all at once, or 409 with the `breaks`. `expect` is optional. Managers only |

### Plans and deployments

`changes` maps each service to a version, to a list of one to four different versions, or to `null` to stop
it. Just those then run, in place of all that ran before. Any other list gets 400, and a version that isn't
registered gets 422. In a reply, one version is a string, and several are a list that's sorted by bytes, so
`10` comes before `2`.

Each service's change is one step, unless the plan is rolling. A plan's `verdict` is one of these:

- `safe` means that you can take the steps in `order`. Of the steps that are ready, the one that was
  proposed first goes first.
- `breaks_consumers` means that the readers in `breaks` would be broken once every change was made.
- `no_safe_order` means that the end is fine, but some steps wait for each other. Each of the `conflicts`
  says that taking `step` `before` another `breaks` a reader. Release a version that sends both the old and
  the new fields first, or deploy those services together.

A plan's `unused` has the fields that would be sent after the changes, and that no version declares,
whether it's proposed or runs now in either environment.

Each deployment is judged as it's recorded, whatever a plan said, and only by where it ends. So changes that
have no safe order can be recorded together.

`expect` has the form of `changes`, with `null` for a service that isn't running. It may name any service,
changed or not. If one doesn't run exactly those versions, the reply is 409 `not_as_expected`, with all that
runs there. That comes before 422 and `breaks_consumers`. A service that `expect` doesn't name isn't checked,
so a deployment without it can take another manager's canary off the record.

### Contracts

A contract has `sends`, `reads` or both, with up to 1,000 fields in each. A field's `type` is `string`,
`integer`, `number`, `boolean` or `object` (whose contents aren't described). Name nested fields by their
paths, such as `items[].price`, and don't list their parents too. A string that's sent may list its
`choices`. One that's read may list the values that it `handles`, those that it `needs`, or both.

A contract may be up to 320 KiB, both as it's sent and as it would be shown, with its defaults written out.
Over either, it gets 413 `too_large`. So what's shown can be sent to another registry.

Any instance may receive any instance's message. So each running version of a consumer has to be satisfied
by each running version of the producer, even if they're the same service. Each field that it reads has to
pass these rules:

| The rule | The `problem` if it's broken |
|-|-|
| The producer is running, and sends the field | `producer_not_running`, `not_sent` |
| The types are the same, or an `integer` is read as a `number` | `wrong_type` |
| If the producer says `"optional": true`, so does the consumer | `may_be_absent` |
| If the consumer lists the strings that it `handles`, the producer lists `choices`, all among them | `any_text`, `unhandled_choice` |
| If the consumer lists strings that it `needs`, the producer's `choices`, if any, have them all | `missing_choice` |

A field has one break for each version of a reader, with the first `problem` in the table that applies. If
the producer would run several versions, the break also has `producer_version`, the first in sorted order
that fails the read. The `problem` and `detail` are that version's.

No producer could satisfy a read whose `handles` is empty, or lacks a value that it `needs`. A contract
with such a read gets 400 `bad_request`, whose `field` names the first one, as in `reads[1]`.

### Size

The largest test, slow/largest.sh, has 500 services in each environment that each send and read 1,000 fields.
On a noisy machine, its slowest reply took 2 to 4 s with one version of each service. With four of each, a
deployment took 2 to 4 s, and a reply with 4 million conflicts or `overlap_breaks` took 10 to 21 s. The run's
largest process had about 8 GB at its peak. A plan's time also grows with the square of its steps, from about
0.1 s for 2,000 to 6 s for 19,000.

## What's proved, and what's only tested

The registry knows only what contracts declare and what's recorded as running, and nothing of what's inside
an `object`. It counts a step as happening all at once. So in a plain plan, or for a service in `at_once`,
`safe` doesn't say that the old and new versions can run side by side.

**These are proved of every route,** including any that's added later:

- Every running consumer is always satisfied, and only a caller with the manager's role changes what runs.
- A contract is never edited, and a running version is never removed. But a removed version's name can be
  registered again with another contract.
- Each read in a new contract could be satisfied by some producer, though the contract as a whole may be
  unable to run.

The first two are also checked on every save. That a new contract is shown in at most 320 KiB is checked on
every save, and isn't proved.

**These are proved of the answers:**

- A read is satisfied exactly when it passes the table under Contracts.
- A deployment of registered versions is recorded exactly when what it expects is running and no consumer
  would break. Only its changes are made, and a refusal changes nothing.
- The `breaks`, a field's readers and the unused fields are exactly those described above. The readers'
  order is only tested.
- A plan offers a safe order whenever there is one. It makes just the proposed changes, and reorders them
  only where it has to. Every consumer is satisfied after each step, including the overlaps.
- Each of the `conflicts` is real, and none is missing among the steps that were found to wait for each
  other. Finding those steps is only tested.
- A rolling plan adds just the overlaps and `at_once` described above, and `overlap_breaks` names exactly
  the versions and fields that would break. The limit of four is only tested. So are that list's order, that
  it repeats nothing, and each `problem` and `producer_version` in it.

The proofs cover working out an answer from the stored data. They trust the store to make one change at a
time and to keep it, and they don't rule out a crash, or a request that runs out of time or memory.

**The rest is only tested.** That includes reading a request and passing on what it asks, storing a contract
as it was sent, which contracts are refused, registering one again, listing and removing versions, tokens
and their roles, limits, statuses, the wording of replies, and opening older data. Besides trying examples,
the tests compare the server with a separate model on random registries, and simulate races, crashes and
disk faults.
