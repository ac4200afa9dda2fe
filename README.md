# Who Reads This Field

An HTTP schema registry that judges a proposed change by what the consumers running in an environment
read. It names every reader that would break, orders the deployments so that none does, and lists the
fields that nobody reads.

## Running it

    stet build
    ENGINEER_TOKENS=eve:eve-token-0123456789 MANAGER_TOKENS=max:[REDACTED] tmp/main

Each variable is a list of `name:token` pairs, separated by commas. Choose your own random tokens.
`HOST` (127.0.0.1), `PORT` (8080) and `DATA` (the folder `data`) are optional.

## An example

    api() { curl -s -w '\n' -H 'Authorization: Bearer [REDACTED]' "127.0.0.1:8080$@"; }

    # Version 2 of orders drops `fax`, which version 1 of billing reads.
    api /services/orders/versions/1 -X PUT --json '{"sends": {"OrderPlaced": {
      "id": {"type": "string"}, "fax": {"type": "string"}, "note": {"type": "string"}}}}'
    api /services/orders/versions/2 -X PUT --json '{"sends": {"OrderPlaced": {
      "id": {"type": "string"}, "note": {"type": "string"}}}}'
    api /services/billing/versions/1 -X PUT --json '{"reads": [
      {"producer": "orders", "message": "OrderPlaced", "field": "fax", "type": "string"}]}'
    api /services/billing/versions/2 -X PUT --json '{"reads": [
      {"producer": "orders", "message": "OrderPlaced", "field": "id", "type": "string"}]}'
    api /environments/production/deployments --json '{"changes": {"orders": "1", "billing": "1"}}'

    api '/environments/production/readers?producer=orders&message=OrderPlaced&field=fax'
    # {"readers":[{"consumer":"billing","version":"1"}]}

    api /environments/production/deployments --json '{"changes": {"orders": "2"}}'
    # {"error":"breaks_consumers","message":"Nothing was recorded.","breaks":[{"consumer":"billing",
    #  "version":"1","producer":"orders","message":"OrderPlaced","field":"fax","problem":"not_sent",
    #  "detail":"it wouldn't be sent"}]}

    api /environments/production/plan --json '{"changes": {"orders": "2", "billing": "2"}}'
    # {"verdict":"safe","order":[{"service":"billing","version":"2"},{"service":"orders","version":"2"}],
    #  "breaks":[],"conflicts":[],"unused":[{"producer":"orders","message":"OrderPlaced","field":"note"}]}

## Routes

`:env` is `testing` or `production`. Every route but `GET /healthz` needs a bearer token. In a query,
write a name's `+` as `%2B`.

| Route | What it does |
|-|-|
| `PUT /services/:service/versions/:version` | Registers a contract. 201, or 200 for the same one again in any order, or 409 for a different one |
| `GET /services/:service/versions/:version` | Shows it |
| `DELETE /services/:service/versions/:version` | Removes it, or 409 if it's running. Managers only |
| `GET /versions?service=&limit=&from=` | Lists versions. All three are optional, and `from` takes a page's `next` |
| `GET /environments/:env` | Shows what runs |
| `GET /environments/:env/readers?producer=&message=&field=` | Names a field's readers that run there, or 404 if it isn't sent there |
| `GET /environments/:env/unused` | Lists the fields that are sent there, and that no consumer running in either environment declares |
| `POST /environments/:env/plan` | Judges `changes`, and records nothing |
| `POST /environments/:env/deployments` | Records `changes` all at once, or 409 with the `breaks`. Managers only |

`changes` maps each service to a version, or to `null` to stop it. One that isn't registered gets 422.
A plan's `verdict` is one of:

- `safe`: take the steps in `order`.
- `breaks_consumers`: the readers in `breaks` would be broken once every change was made.
- `no_safe_order`: the end is fine, but some steps wait for each other. Each of the `conflicts` says
  that taking `step` `before` another `breaks` a reader. Release a version that sends both the old and
  the new fields first, or deploy those services together.

## Contracts

A contract has `sends`, `reads` or both, with up to 1,000 fields in each, in at most 256 KiB. A field's
`type` is `string`, `integer`, `number`, `boolean` or `object` (whose contents aren't described). Name
nested fields by their paths, such as `items[].price`, and don't list their parents too.

A consumer is satisfied when, for each field that it reads:

| The rule | The `problem` if it's broken |
|-|-|
| The producer is running, and sends the field | `producer_not_running`, `not_sent` |
| The types are the same, or an `integer` is read as a `number` | `wrong_type` |
| If the producer says `"optional": true`, so does the consumer | `may_be_absent` |
| If the consumer lists the strings that it `handles`, the producer lists `choices`, all among them | `any_text`, `unhandled_choice` |
| If the consumer lists strings that it `needs`, the producer's `choices`, if any, have them all | `missing_choice` |

No producer could satisfy a read whose `handles` is empty, or lacks a value that it `needs`. A contract
with such a read gets 400 `bad_request`, whose `field` names the first one, as in `reads[1]`.

## What's proved, and what isn't

**Proved for every route,** including any that's added later, and also checked on every save:

- In both environments, every running consumer is satisfied. That's true of an empty registry, and no
  change can make it false.
- A contract is never edited, and a running version is never removed. But once a version is removed,
  its name can be registered again with another contract.
- Only a caller with the manager's role changes what runs.

**Proved for every route,** with no check as it saves: for each read in a contract that's added, there's
some way to send the field that would satisfy it. That's about each read alone, and not all of them at once.

**Proved of each answer,** from the stored rows and the versions that were proposed. All but the unused
fields are about just the environment that was asked about:

- A field is accepted exactly by the rules above, and then its producer declares no value that the
  consumer's declaration rules out. That says nothing of what's inside an `object`.
- A deployment of registered versions is accepted exactly when every consumer would be satisfied after
  it. Then just the proposed changes are made, in just that environment. Otherwise nothing changes.
- The `breaks` are all the unmet needs of the consumers that would run, and nothing else. A field has
  one for each reader that would break, and its `problem` is the first in the table that applies.
- An offered order has each change once, and leaves every running consumer satisfied after each step.
  A step goes ahead of one that was proposed before it only if taking that one would break a consumer.
- `no_safe_order` is the verdict only if no order of those changes is safe.
- Each of the `conflicts` is a real break when `step` is taken before the other, and is listed once.
  None is missing between the steps that were found to be on a cycle. Finding the cycles is only tested.
- A field's readers are exactly the running consumers that declare it, each listed once.
- The unused fields are exactly those that are sent there and that no consumer running in either
  environment declares, each listed once. In a plan, they're those that would be sent after the changes,
  and that no running or proposed consumer declares.

**Where the proofs stop.** They run from a request's parsed values to the records in its reply
(src/answers.stet, src/proposals.stet and src/reports.stet), and take the store's word for its tables.
They're about the answers that are returned, so they don't rule out a crash or a request that runs out
of time or memory.

**Only tested:**

- Reading requests, the handlers that pass them on, statuses and JSON. The server is compared with a
  model that tries every order, on random registries with types, optional fields, choices and two
  messages. It checks plans, deployments, what runs, readers and unused fields, in both environments.
- Finding the cycles, by that model and on every way that four steps can wait for each other.
- Registering a version again, on random contracts that are reordered or differ in one thing.
- That a read gets 400 if no field could satisfy it, and otherwise 201, for every `handles` and `needs`
  of up to three values. And that a saved store which holds such a read still opens.
- By examples: which other contracts are refused, listing and removing versions, that only a manager
  removes one, the wording of a `detail`, and which token has which role.
- By simulation: requests that race, and that an acknowledged deployment outlasts crashes and disk faults.
- Size. The largest run, slow/largest.sh, has 500 services in each environment that each send and read
  1,000 fields. It took under 3 GB of memory, and 2.1 s for its slowest reply. A plan's time grows with
  the square of its steps: about 0.1 s for 2,000, and 6 s for 19,000.
