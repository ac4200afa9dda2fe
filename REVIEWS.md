# Reviews

## 2027-01-07, at 1b55e67

**No bug was found.**

### What was tried, on the built server
- 10,500 random proposals on 70 registries, against a separate model written for the review. It compared
  plain and rolling plans, conflicts, deployments, readers, unused fields, paging and removals, across
  restarts. Recording an offered step was never refused. README.md's examples give the replies shown.
- Malformed JSON, repeated keys, odd field names and queries, the limits on names and fields, wrong tokens,
  an engineer on the managers' routes, and repeated idempotency keys.
- 900 races between clashing deployments, registrations and removals: just one side won each. Five
  `kill -9`s among eight writers lost nothing that was acknowledged.
- A second server on the same data, data behind a link or replaced while in use, old stores, and a full
  memory limit. A journal that was cut in half is refused after a clean stop. After a crash, the store
  takes the cut for a torn write, logs that, and opens with what's left.
- slow/largest.sh, a cycle of 18,000 steps (6 s), and 800 running readers of 30,000 choices each (4 s).

### For the owner to decide
Each of these was seen, and is as README.md or NOTES.md says, but could hurt a user. Worst first.

1. **A plan is `safe` though rolling it out would break a service that reads its own messages.** `w` 1 runs,
   and sends and reads `old`. `w` 2 sends and reads `new`. A plain plan of `{"w":"2"}` gives no warning, and
   a rolling one only puts `w` in `at_once`. Recording `["1","2"]` gets 409. This is NOTES.md's open question,
   and it departs from the ticket, which has an overlap there. Should the plan name those fields?
2. **`at_once` doesn't say whether old and new would break each other.** With `w` running `["1","3","4","5"]`,
   all like version 1, a rolling plan gives `safe` and `at_once: ["w"]` both for `w` 2 and for a harmless
   `w` 6. README.md's way to tell, a plan of the overlap's list, gets 400, since that has five versions.
   Should `at_once` give its reason?

NOTES.md has these as the owner's rules already, so they need an answer only if that has changed:

3. **Dropping a whole `choices` list gets past `needs`.** A consumer needs `refunded`. A producer that goes
   from `["paid","refunded"]` to `["paid"]` gets 409, but one that goes to no list gets 200.
4. **A part of an object that's read can be listed as unused.** A consumer in production reads `buyer` as an
   `object`, and the producer in testing sends `buyer.email`. Testing lists `buyer.email` as unused.
5. **Any engineer can give a removed version's name another contract.** A version that lacked `refunded` was
   removed, and registered again with it. A plan of that version with a consumer that needs it was `safe`.
6. **Dropping an unused field can block a rollback.** Once `r` 2 replaces `r` 1, the only reader of `fax`,
   that's listed as unused. After its producer drops it, going back to `r` 1 gets 409, with no override.

And a small one, which follows from the limit of 256 KiB:

7. **A large contract can't always be sent back as it's shown,** since the reply writes out the defaults.
   One of 251,917 bytes got 201, was shown in 277,417, and that got 413. It would matter in copying a registry.
