# Reviews

## 2027-01-07, at ee79c8e

Two bugs, both at a million commits. No wrong figure, lost record or panic was found.

### Bugs

1. **With many missing commits, a read takes minutes, and the report gets 504.**
   - **Input.** A history that's imported without its merged branches, as
     `git log --all --first-parent` gives it. The project has the stage `staging`. For `i` from 0 to
     499,999, post `m{i}` with the parents `m{i-1}` and `b{i}` (`m0` has none), and `x{i}` with the
     parent `m{i}`. Never post the `b` commits. The `m` commits are a minute apart, each `x` is 30 s
     after its `m`, and ids are 40-character hashes. Deploy `m499999` to production, after all those
     dates, and read the report. Deploy it to staging too, and read again.
   - **Right answer.** The report, in seconds. README.md supports two million commits, gives 2 to 4 s
     for a million, and sets no limit on missing ones. Before the deployments this report takes
     3.2 s. With the `b` parents left out, it takes 2.5 s after both.
   - **What it did.** After the first deployment the report took 66 s. After the second it got 504
     at 120 s, in both of two runs, and `GET /commits/ID` took 114 s. Meanwhile the report of another
     project of that size got 503 `busy`.
   - It needs no `x` commits. With a million `m` commits alone, the report took 4 s when the one
     deployment was of the last, 11 s when it was 20,000 back, and 120 s when it was of the middle one.

2. **Readers on slow connections take the server past its bound on memory.**
   - **Input.** A line of a million commits, with 40-character ids and 60-byte titles, and `d1`, a
     production deployment of the last. Team members all ask for `GET /deployments/d1`, whose reply
     is 43 MB. Each reads it at a steady rate, and tries again 10 s after a 503.
   - **Right answer.** At most 2 GB. README.md promises that for a million such commits, "however
     many people read".
   - **What it did.** The server's peak resident memory was 2.2 GB with 40 readers at 500 KB/s, and
     3.7 GB with 80 at 200 KB/s. With 40 at full speed it was 1.1 GB. Each reader got a whole reply.

### For the owner to decide

README.md or NOTES.md names each of these, so none is counted as a bug. All but the last start from
the ticket's `a` (08:00), `b` (09:00) and `d1`.

- **A dry run that a rollback names stays for good.** Post a dry run of `b` at 10:00 and the real
  deployment at 14:00, and roll that back to the dry run, as a tool that restores "the previous
  deployment" would. Withdrawing the dry run gets 409, and `b` stays live with a lead time of 3,600.
  The ticket gives no such exception. This is the open question in NOTES.md.
- **Undoing a wrong withdrawal seems to work, and doesn't.** Posting the withdrawn deployment again
  gets 200 and its usual JSON, with no sign that it's ignored. `b` stays `waiting`.
- **A wrong pair can't be taken back.** After a pair that makes `a` a copy of `b`, the undeployed `b`
  is `live` and off the waiting list, and `a` is in no figure.
- **Nor can a commit's wrong date.** One dated 1970 is `measured` at 56 years, which becomes the
  report's maximum. Posting it with the right date gets 409.
- **A clock that's one second out can make live work `abandoned`.** Deploy the unposted `g` at
  08:59:59, and mark `b`. It's `abandoned`, not `unknown`. Post `g` with the parent `b`, and it's `live`.
- **`d9` counts as later than `d10`.** If `d9` of `a` and `d10` of `b` have the same time, `b` reads as
  removed from production.
- **Filling old gaps holds up every write.** One batch of the oldest `b` commits in bug 1 took 3.8 s,
  and that history needs 500 batches.

### What was tried

- Every read of a project, against a model written for this review, on 2,040 random histories. They
  had missing and misdated commits, cycles, copies, marks, ties, rollbacks, incidents, withdrawals
  and old cursors, and 40 had up to 300 commits. All agreed, as did the quarter read after a kill.
- Odd dates, ids, titles, paths and queries, repeated and unknown fields, and missing or team tokens.
- 300 races of two withdrawals, a rollback, an incident and a read, and six kills during writes.
  Nothing that was acknowledged was lost.
- A second server on the same data, which refused to start. Each data file cut short, or with a bit
  flipped: the server either refused to start or gave the same report.
- Not tried: two million commits, a full disk, and data from an older build.
