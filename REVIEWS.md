# Reviews

The five bugs below have been fixed, and so has the misspelled query name. The owner has decided that
a deployment that a rollback names stays, and has left the other points as they are.

## 2027-01-07, at ee79c8e

Two bugs, both at a million commits. No wrong figure, lost record or panic was found.

### Bugs

1. **With many missing commits, a read takes minutes, and the report gets 504.**
   - **Input.** A history that's imported without its merged branches, as
     `git log --all --first-parent` gives it. The project has the stage `staging`. For `i` from 0 to
     499,999, post `m{i}` with the parents `m{i-1}` and `b{i}` (`m0` has none), and `x{i}` with the
     parent `m{i}`. Never post the `b` commits. The `m` commits are a minute apart, each `x` is 30 s
     after its `m`, and ids are 40-character hashes. Deploy `m499999` to production, after all those
     dates, and read the report. Deploy it to staging too, and read again.
   - **Right answer.** The report, in seconds. README.md supports two million commits, gives 2 to 4 s
     for a million, and sets no limit on missing ones. Before the deployments this report takes
     3.2 s. With the `b` parents left out, it takes 2.5 s after both.
   - **What it did.** After the first deployment the report took 66 s. After the second it got 504
     at 120 s, in both of two runs, and `GET /commits/ID` took 114 s. Meanwhile the report of another
     project of that size got 503 `busy`.
   - It needs no `x` commits. With a million `m` commits alone, the report took 4 s when the one
     deployment was of the last, 11 s when it was 20,000 back, and 120 s when it was of the middle one.

2. **Readers on slow connections take the server past its bound on memory.**
   - **Input.** A line of a million commits, with 40-character ids and 60-byte titles, and `d1`, a
     production deployment of the last. Team members all ask for `GET /deployments/d1`, whose reply
     is 43 MB. Each reads it at a steady rate, and tries again 10 s after a 503.
   - **Right answer.** At most 2 GB. README.md promises that for a million such commits, "however
     many people read".
   - **What it did.** The server's peak resident memory was 2.2 GB with 40 readers at 500 KB/s, and
     3.7 GB with 80 at 200 KB/s. With 40 at full speed it was 1.1 GB. Each reader got a whole reply.

### For the owner to decide

README.md or NOTES.md names each of these, so none is counted as a bug. All but the last start from
the ticket's `a` (08:00), `b` (09:00) and `d1`.

- **A dry run that a rollback names stays for good.** Post a dry run of `b` at 10:00 and the real
  deployment at 14:00, and roll that back to the dry run, as a tool that restores "the previous
  deployment" would. Withdrawing the dry run gets 409, and `b` stays live with a lead time of 3,600.
  The ticket gives no such exception. This is the open question in NOTES.md.
- **Undoing a wrong withdrawal seems to work, and doesn't.** Posting the withdrawn deployment again
  gets 200 and its usual JSON, with no sign that it's ignored. `b` stays `waiting`.
- **A wrong pair can't be taken back.** After a pair that makes `a` a copy of `b`, the undeployed `b`
  is `live` and off the waiting list, and `a` is in no figure.
- **Nor can a commit's wrong date.** One dated 1970 is `measured` at 56 years, which becomes the
  report's maximum. Posting it with the right date gets 409.
- **A clock that's one second out can make live work `abandoned`.** Deploy the unposted `g` at
  08:59:59, and mark `b`. It's `abandoned`, not `unknown`. Post `g` with the parent `b`, and it's `live`.
- **`d9` counts as later than `d10`.** If `d9` of `a` and `d10` of `b` have the same time, `b` reads as
  removed from production.
- **Filling old gaps holds up every write.** One batch of the oldest `b` commits in bug 1 took 3.8 s,
  and that history needs 500 batches.

### What was tried

- Every read of a project, against a model written for this review, on 2,040 random histories. They
  had missing and misdated commits, cycles, copies, marks, ties, rollbacks, incidents, withdrawals
  and old cursors, and 40 had up to 300 commits. All agreed, as did the quarter read after a kill.
- Odd dates, ids, titles, paths and queries, repeated and unknown fields, and missing or team tokens.
- 300 races of two withdrawals, a rollback, an incident and a read, and six kills during writes.
  Nothing that was acknowledged was lost.
- A second server on the same data, which refused to start. Each data file cut short, or with a bit
  flipped: the server either refused to start or gave the same report.
- Not tried: two million commits, a full disk, and data from an older build.

## 2027-01-07, at 934a6e2

This looked where the review above didn't. It found three more bugs, all at a million commits or
more, and no wrong figure, lost record or panic. The two bugs above weren't tried again, and no code
has changed since. Ids have 40 characters and titles 60 bytes, unless a case says otherwise.

### Bugs

1. **Importing a complete history over four connections takes minutes, and holds up all writes.**
   - **Input.** A line of a million commits, newest first as `git log` gives them, in batches of
     1,000. Four workers each take the next batch and post it, so neighboring batches sometimes swap.
   - **Right answer.** About 20 s, which is what the same batches take over one connection, or oldest
     first over four. README.md says that records may come in any order. It warns that posting an old
     missing commit is slow, but this caller leaves none out, and is only a few batches out of order.
   - **What it did.** The import took 288 s and 190 s in two runs. Posting a deployment to another
     project meanwhile took up to 4.2 s, against 0.1 s. Every batch was accepted.
   - To see it without a race, use one connection, and swap the first two of every four batches.
     That took 349 s.

2. **Two million commits don't fit in the 3 GB that README.md gives them.**
   - **Input.** The stages `dev`, `qa` and `staging`, and commits 0 to 1,999,999, a minute apart. Each
     has the one before as its parent, except that for `i % 4 == 3`, commit `i` has the parent `i - 3`
     and is a copy of `i - 1` and `i - 2`, which are both marked. That's a million pairs and a million
     marks. Leave out commits 48, 480 and 4,800. Deploy every 500th to each environment.
   - **Right answer.** Reads succeed within 3 GB. README.md promises that for these very numbers, with
     no condition on stages or writes, and gives 507 only to a read that needs over 8 GiB.
   - **What it did, with that much memory.** With `STET_MEMORY=3G`, which stands for a container of
     that size, every lone read of the report or the waiting list got 507 `over_memory`, after 10 to
     17 s. It did so with no stages too. Without the pairs and marks, a line of two million was read.
   - **What it did, with no limit.** A lone report peaked at 2.5 GB. Posting 48 and 480, and then
     4,800 a second into a report, took the server to 3.05 and 3.17 GB in two runs. With 20 stages, a
     lone report took 3.4 GB, or 3.2 GB on a plain line with no pairs or marks.

3. **With the longest names that are allowed, an old gap can't be filled.** Few users would meet this.
   - **Input.** A project with a 200-character name, and two million commits in a line, with
     200-character ids. Every third also has the commit three back as a parent. Leave out commit 50,
     deploy the last, and then post commit 50 alone.
   - **Right answer.** 200. The project is within every limit, and its reads succeed.
   - **What it did.** After 16 s it gave 413 `over_memory`, saying to "ask for less at once", though
     the batch was one commit. The commit stayed missing. With a 26-character name it was accepted.

### For the owner to decide

- **A misspelled query name is ignored.** `GET /report?form=2021-01-01T00:00:00Z`, or `since=`, gets
  200 with the figures for all time, and the reply doesn't say which period it covers. A misspelled
  field in a body gets 400.
- **One title can keep a whole batch out.** A title of 1,001 bytes, a null one or one with half of a
  surrogate pair gets 400 for its batch. A build system that just retries leaves all of those commits
  missing. NOTES.md gives the limit, and says that a batch is saved whole or not at all.

### What was tried

- Data from the builds at 3c6b61a, ad3075f and 41ffedc, opened after a kill, with records from 1970
  in the first. The figures were the same, and old rollbacks and incidents still blocked a withdrawal.
  After a withdrawal, each older build refused to start, and left the data whole.
- A full disk, by a limit on file size, with four writers. Batches got 507, just those that were
  acknowledged were kept, and writes resumed once there was room. No real disk was filled.
- The data folder replaced, moved or deleted while in use, where writes then got 503, and reached
  through a link.
- Two million commits across restarts, with ids of 40, 64 and 200 characters, and gaps filled during
  reads and writes. A million with 100,000 deployments of unposted commits.
- Crowds of readers who hang up, reads that run out of memory, SIGTERM during reads, and a withdrawal
  while its reader waits. None left a queue stuck.
- Stages dropped, reordered and restored, projects whose names begin alike, dates from the year
  -10000 to 10000, reused idempotency keys, and odd token settings.
- Not tried: backups, and two million commits with 1,000-byte titles.
