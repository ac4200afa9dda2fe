# Reviews

Gaps 1, 2, 7, 8 and 10 below have since been closed, by rules 11 to 15 in NOTES.md.

## 2027-01-07, at 1b55e67

**No bug was found.**

### What was tried, on the built server
- 10,500 random proposals on 70 registries, against a separate model written for the review. It compared
  plain and rolling plans, conflicts, deployments, readers, unused fields, paging and removals, across
  restarts. Recording an offered step was never refused. README.md's examples give the replies shown.
- Malformed JSON, repeated keys, odd field names and queries, the limits on names and fields, wrong tokens,
  an engineer on the managers' routes, and repeated idempotency keys.
- 900 races between clashing deployments, registrations and removals: just one side won each. Five
  `kill -9`s among eight writers lost nothing that was acknowledged.
- A second server on the same data, data behind a link or replaced while in use, old stores, and a full
  memory limit. A journal that was cut in half is refused after a clean stop. After a crash, the store
  takes the cut for a torn write, logs that, and opens with what's left.
- slow/largest.sh, a cycle of 18,000 steps (6 s), and 800 running readers of 30,000 choices each (4 s).

### For the owner to decide
Each of these was seen, and is as README.md or NOTES.md says, but could hurt a user. Worst first.

1. **A plan is `safe` though rolling it out would break a service that reads its own messages.** `w` 1 runs,
   and sends and reads `old`. `w` 2 sends and reads `new`. A plain plan of `{"w":"2"}` gives no warning, and
   a rolling one only puts `w` in `at_once`. Recording `["1","2"]` gets 409. This is NOTES.md's open question,
   and it departs from the ticket, which has an overlap there. Should the plan name those fields?
2. **`at_once` doesn't say whether old and new would break each other.** With `w` running `["1","3","4","5"]`,
   all like version 1, a rolling plan gives `safe` and `at_once: ["w"]` both for `w` 2 and for a harmless
   `w` 6. README.md's way to tell, a plan of the overlap's list, gets 400, since that has five versions.
   Should `at_once` give its reason?

NOTES.md has these as the owner's rules already, so they need an answer only if that has changed:

3. **Dropping a whole `choices` list gets past `needs`.** A consumer needs `refunded`. A producer that goes
   from `["paid","refunded"]` to `["paid"]` gets 409, but one that goes to no list gets 200.
4. **A part of an object that's read can be listed as unused.** A consumer in production reads `buyer` as an
   `object`, and the producer in testing sends `buyer.email`. Testing lists `buyer.email` as unused.
5. **Any engineer can give a removed version's name another contract.** A version that lacked `refunded` was
   removed, and registered again with it. A plan of that version with a consumer that needs it was `safe`.
6. **Dropping an unused field can block a rollback.** Once `r` 2 replaces `r` 1, the only reader of `fax`,
   that's listed as unused. After its producer drops it, going back to `r` 1 gets 409, with no override.

And a small one, which follows from the limit of 256 KiB:

7. **A large contract can't always be sent back as it's shown,** since the reply writes out the defaults.
   One of 251,917 bytes got 201, was shown in 277,417, and that got 413. It would matter in copying a registry.

## 2027-01-07, a second review, at 6abcc65

**No bug was found.** This one looked where the first didn't.

### What was tried, on the built server
- 15,000 random requests without `rolling`, sent to this build and to the one before the ticket (40649e3).
  Every status and body was the same, byte for byte, and so were the plans with `"rolling": false`.
- A store of 4,000 services from the build before canaries (cc3e2e9), killed at 30 moments of its first
  start on this one. Nothing was lost. The old build refuses the data once this one has recorded a deployment.
- 16 kills and clean stops among 29,000 registrations of large contracts, nearly all removed again, so that
  the journal was rewritten. And a journal that couldn't grow, which gave 507 and then recovered. Every
  acknowledged change was kept, and nothing that got 507 was saved.
- 8,600 plans and reads during 4,500 deployments: each reply was of one whole state. Callers that hang up.
  Paging through 100,000 versions while others came and went.
- Up to 48 large plans at once, with memory limits from 256 MB up. Some got 503, 504 or 507, but the server
  stayed up, and registrations still went through.
- Control characters, quotes and Unicode in fields and choices, across a restart. Bodies of the wrong shape,
  idempotency keys across environments, callers and a crash, and the densest bodies that fit in 256 KiB.
  The slowest was a rolling plan of 26,000 services, at 9 s.

### For the owner to decide
These were seen, and break no rule in README.md or NOTES.md, but could hurt a user. Worst first.

8. **Recording a step of an older plan can take another manager's canary off the record, with no warning.**
   `billing` 1 runs, and Max's rolling plan of `{"billing":"2"}` offers `["1","2"]`. Mia then records
   `["1","3"]`, for a canary that alone reads `fax`. Max records his step, and gets 200. Now `fax` is listed as
   unused, and an `orders` that drops it gets 200, where it got 409 before, though nobody stopped the canary.
   Neither the reply nor the log names the version that was taken off, and `If-Match` is ignored. Should a
   deployment be able to say what it expects to replace, and be refused if something else runs?
9. **Keeping a version on record until its queue drains also keeps its reads.** `mid` 1 reads `a` from `up`,
   and `mid` 2 doesn't. While `["1","2"]` is recorded just for the queue, as README.md suggests, an `up` that
   drops `a` gets 409, for a reader that has stopped. That errs on the safe side, but README.md doesn't say so.
10. **A token that's in both `ENGINEER_TOKENS` and `MANAGER_TOKENS` is a manager's,** even under two names.
    The server starts, and the engineer's deployment is recorded, and logged under the manager's name.
    Should it refuse to start?
