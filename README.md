# Change Delivery Times

This HTTP service tells a team how long finished work waits before customers get it. Build systems
post their commits, deployments, rollbacks and incidents. The service follows each commit's ancestry
to find the deployment that first carried it. Team members then read how long changes took to reach
production, where they waited, how many releases failed, and what still isn't live.

The rules for lead times, the waiting list and the report's counts are proved. Medians, recovery
times, the JSON of each reply, speed and memory are only tested.
[The last section](#whats-proved-and-whats-tested) says just which is which.

## Running it

    stet build
    export BUILD_TOKENS=ci:[REDACTED] TEAM_TOKENS=ann:[REDACTED]
    tmp/main

Each of those settings is a comma-separated list of `name:token` pairs. Use random tokens of your
own. A build token may read and write, and a team token may read. Every token is good for every
project. The server listens on `HOST` and `PORT` (127.0.0.1:8080), and keeps its data in the folder
`DATA` (./data).

## An example

A project is one repository. In another terminal, set one up and post two commits and their
releases. The second release causes an incident, and is rolled back.

    shop=127.0.0.1:8080/projects/shop
    ci() { curl -s -H 'Authorization: Bearer [REDACTED]' "$@"; echo; }
    team() { curl -s -H 'Authorization: Bearer [REDACTED]' "$@"; echo; }

    ci -X PUT $shop --json '{"stages": ["staging"], "production": "production"}'
    ci $shop/commits --json '{"commits": [
      {"id": "a1", "parents": [], "committed_at": "2026-11-02T09:00:00Z"},
      {"id": "b2", "parents": ["a1"], "committed_at": "2026-11-02T11:00:00Z", "title": "Add gifts"}]}'
    ci $shop/deployments --json '{"id": "d1", "environment": "production", "commit": "a1",
      "status": "succeeded", "finished_at": "2026-11-02T10:00:00Z"}'
    ci $shop/deployments --json '{"id": "d2", "environment": "production", "commit": "b2",
      "status": "succeeded", "finished_at": "2026-11-02T14:00:00Z"}'
    ci $shop/rollbacks --json '{"id": "r1", "deployment": "d2", "restores": "d1",
      "finished_at": "2026-11-02T14:30:00Z"}'
    ci $shop/incidents --json '{"id": "i1", "deployment": "d2",
      "started_at": "2026-11-02T14:10:00Z", "resolved_at": "2026-11-02T14:35:00Z"}'

Then ask what customers don't have. Each reply is one line, which is broken up here to fit.

    team $shop/waiting

The commit `b2` is waiting again, though it keeps its lead time of 3 hours. It skipped staging.

```json
{"total":1,"changes":[
  {"id":"b2","title":"Add gifts","committed_at":"2026-11-02T11:00:00.000Z",
    "status":"waiting","was_removed":true,"live_in":[],
    "lead_time":{"status":"measured","deployment":"d2","seconds":10800,"stages":[
      {"environment":"staging","seconds":null},{"environment":"production","seconds":10800}]}}]}
```

The report has the figures for the whole project.

    team $shop/report

The median lead time is 2 hours. One of the two releases failed, and recovery took 25 minutes.

```json
{"lead_time":{
    "measured":{"count":2,"median_seconds":7200,"p90_seconds":10080,"max_seconds":10800},
    "unknown":0,"misdated":0,"stages_unknown":0,"releases_unknown":0},
  "stages":[
    {"environment":"staging",
      "wait":{"count":0,"median_seconds":null,"p90_seconds":null,"max_seconds":null},"skipped":2},
    {"environment":"production",
      "wait":{"count":2,"median_seconds":7200,"p90_seconds":10080,"max_seconds":10800},"skipped":0}],
  "releases":{"total":2,"failed":1,"failed_share":0.5,
    "failed_to_deploy":0,"rolled_back":1,"caused_incident":1},
  "recovery":{
    "recovered":{"count":1,"median_seconds":1500,"p90_seconds":1500,"max_seconds":1500},"ongoing":0},
  "not_live":{"waiting":1,"unknown":0,"abandoned":0,
    "oldest_waiting_since":"2026-11-02T11:00:00.000Z"}}
```

The later examples carry on from this one, in the same terminal.

## Posting what happened

Every path here starts with `/projects/NAME`, and times are in RFC 3339.

| A build system sends | With |
|-|-|
| `PUT` | `production`, which names that environment, and the `stages` before it, in order |
| `POST /commits` | `commits`: up to 1,000 in 2 MB, each with `id`, `parents`, `committed_at` and optionally `title` |
| `POST /copies` | `copies`: up to 1,000 pairs, each with a `commit` and an `original` whose work it carries |
| `POST /abandonments` | `commits`: up to 1,000 ids, with `abandoned` (true, or false for a reopened branch) and the time `at` |
| `POST /deployments` | `id`, `environment`, `commit`, `status` (`succeeded` or `failed`) and `finished_at` |
| `DELETE /deployments/ID` | No body. It withdraws a deployment that was posted by mistake |
| `POST /rollbacks` | `id`, the `deployment` at fault, the earlier one that it `restores`, and `finished_at` |
| `POST /incidents` | `id` and `started_at`. Give the `deployment` that caused it and `resolved_at` now, or in a later post |

Records may come late and in any order, except that a rollback or an incident has to follow the
deployments that it names. It's safe to post a record again. One that contradicts what's known gets
409, and one that's impossible gets 422. An error has a code in `error`, and a `message`.

A batch is saved whole or not at all, and its reply counts what was `added` and `already_known`.

No record can be edited, though an incident can gain its cause and its end. Only a deployment can be
taken back.

## Reading the figures

These paths start with `/projects/NAME` too, and lengths of time are in seconds. Besides them,
`GET /projects` lists the projects, and `GET /healthz` needs no token.

| Anyone with a token reads | For |
|-|-|
| `GET /report` | Lead time, the wait for each stage, the share of releases that failed, recovery time, and how much isn't live |
| `GET /waiting` | The changes that aren't live or abandoned, oldest first. Each is `waiting` or `unknown`, and `was_removed` says whether it had been live, or is null if a missing commit leaves that open |
| `GET /abandoned` | The abandoned changes, in the same form and order |
| `GET /commits/ID` | One change: where it's known to be live, its lead time, and its wait for each stage. A copy has just `id`, `title`, `committed_at`, the `status` `copy`, and `copy_of`, its direct originals in order of id |
| `GET /deployments` | The deployments, newest first |
| `GET /deployments/ID` | The changes that it `introduced` to its environment. If `ancestry` is `unknown`, there may be more: see `possibly_introduced` and `missing_commits` |
| `GET /failures` | Incidents and failed releases, oldest first, with their recovery times |
| `GET /missing-commits` | The commits that a parent or a deployment names, but nobody has posted |

A change is any posted commit, even a merge, unless it's a copy, as the next section explains. Its
lead time runs from its commit to the first successful production deployment that contains it. A lead
time is `measured`, `pending` (never in production), `unknown` (a missing commit may have carried
it), or `misdated` (the commit is dated after its deployment). Only measured ones go into the
figures. The report's `lead_time.releases_unknown` counts the period's releases whose `ancestry` is
`unknown`. Unless it's 0, the period may have delivered more than its figures cover. NOTES.md has
the finer rules.

The report and the failures take a period, as `from` (included) and `to` (not included). The waiting
list, the abandoned changes, the failures and the missing commits take `offset` and `limit`. A page
has 100 entries, unless `limit` asks for 1 to 1,000. The deployments take `limit`, and a page's
`next` as `cursor`.

## Squashes, cherry-picks and closed branches

A squash or a cherry-pick carries the work of other commits, which are its originals. Post the
commits first, and then a pair for each original. Here `s5` is a squash of `f3` and `f4`.

    ci $shop/commits --json '{"commits": [
      {"id": "f3", "parents": ["a1"], "committed_at": "2026-11-03T09:00:00Z"},
      {"id": "f4", "parents": ["f3"], "committed_at": "2026-11-03T10:00:00Z"},
      {"id": "s5", "parents": ["a1"], "committed_at": "2026-11-03T11:00:00Z"}]}'
    ci $shop/copies --json '{"copies": [
      {"commit": "s5", "original": "f3"}, {"commit": "s5", "original": "f4"}]}'
    team $shop/commits/s5    # its status is "copy", and it's a copy of f3 and f4

A commit with an original is a copy. It's in no figure and no list of changes, but still serves as
ancestry. Deploying it delivers its originals, and theirs, but not their ancestors. So give a squash
a pair for each commit of its branch. A lead time still starts at the original's own date.

**A wrong pair can't be undone.** Pairs are never edited or deleted, so its commit stays out of the
figures for good, and its original counts as delivered wherever that commit goes.

When a branch is closed without being merged, mark its commits as abandoned.

    ci $shop/commits --json '{"commits": [
      {"id": "x6", "parents": ["a1"], "committed_at": "2026-11-03T09:30:00Z"}]}'
    ci $shop/abandonments --json '{"commits": ["x6"], "abandoned": true,
      "at": "2026-11-03T12:00:00Z"}'
    team $shop/abandoned    # it lists x6, which has left the waiting list

A mark is for just the commits that it names, and not their ancestors. Marks aren't edited or deleted
either, but a commit's latest one decides, and false wins a tie. A marked change is `abandoned` only
while its lead time is `pending`, even if a stage is running it. It then leaves the waiting list, and
the report counts it in `not_live.abandoned`, whatever the period. If a missing commit leaves open
whether it ever reached production, it's `unknown`, and stays on the waiting list. One that has
reached production reads as if it had no mark, and so does a copy.

A pair or a mark that names a commit which hasn't been posted gets 422 `unknown_commit`. A pair that
would make a commit a copy of itself gets 409 `cycle`.

## Withdrawing a deployment

If a deployment was posted by mistake, such as a dry run, withdraw it.

    ci $shop/deployments --json '{"id": "dry-run", "environment": "production", "commit": "b2",
      "status": "succeeded", "finished_at": "2026-11-02T12:00:00Z"}'
    team $shop/commits/b2                     # its lead time is now 1 hour
    ci -X DELETE $shop/deployments/dry-run    # {"id":"dry-run","withdrawn":true}
    team $shop/commits/b2                     # and it's 3 hours again

That works in any environment, whether the deployment succeeded or failed, and it's safe to repeat.
Every figure and list is then worked out from the deployments that remain, and reading the withdrawn
one gets 404. So does withdrawing an id that was never posted to that project. A new rollback or
incident that names a withdrawn deployment gets 422 `unknown_deployment`.

**A withdrawal can't be undone.** Posting the same deployment again gets 200 and its usual reply, but
doesn't bring it back. Another one with that id gets 409, so post the right one under a new id.

**A deployment that a rollback or an incident names can't be withdrawn,** and gets 409
`deployment_in_use`. That includes one that a rollback restores, so a dry run stays for good once a
rollback has named it.

## Edge cases

**One bad commit keeps its whole batch out.** A commit may have up to 100 parents and 1,000 bytes of
title. A title that's longer, is null or has half of a surrogate pair gets 400 for the batch, and a
build system that only retries leaves all of those commits missing. If there's no title, leave the
field out. A field that a body doesn't take gets 400 too.

**A wrong date can't be put right.** A commit may have any date, since refusing it would leave a gap
in the history. One that's dated 1970 gets a lead time of over 50 years, which becomes the report's
maximum, and posting it again with the right date gets 409. A new deployment, rollback, incident or
mark gets 422 `too_long_ago` if it has a time before `2000-01-01T00:00:00Z`, and 422 `in_the_future`
if it's over 5 minutes ahead of the server's clock. A wrong date between those can't be detected.

**Deployments with the same time go by id,** as text, so `d9` is later than `d10`. Fractions of a
second tell them apart, down to a microsecond.

**A reply shows only the years 0000 to 9999.** A later time in UTC is shown as
`9999-12-31T23:59:59.999999Z`, and an earlier one as `0000-01-01T00:00:00.000Z`. It's still ordered,
measured and compared with a repeat by the date that was posted.

**A query name that a request doesn't take gets 400** `bad_request`, even with an empty value, and
changes nothing. Only the reads that are named above take a query, and only `GET /healthz` ignores
one.

**A cursor stays good** after further deployments, withdrawals and a restart. If nothing older
remains, its page is empty. An empty cursor gives the first page. One that no page of the project's
list could have given gets 400 `bad_cursor`.

**One server uses a data folder at a time,** and a second refuses to start. A build from before there
were withdrawals also refuses data that has one. Writes get 507 while the disk is full, and 503 if
the folder is moved or deleted while it's in use. Backups haven't been tried.

## Size, time and memory

Projects of up to two million commits are supported, counting copies. The measurements here were made
on four cores, with 40-character hashes for ids and 60-byte titles. A missing commit counts as a
commit in them.

### Reads

Every read but the lists of projects and of deployments works through the project's whole history.
That takes about 0.2 s for 100,000 commits, 1.5 s for a million and 3 s for two million. Each million
pairs or marks adds 1 to 1.5 s. Each stage adds 0.1 s per million commits, or 0.7 s if half a million
missing commits were deployed to it at once. A read that takes over two minutes to work out is
stopped, and gets 503.

Two shapes of history may still be slow:

- A million commits that lack half a million merged branches take 15 to 18 s a read if they're
  deployed to 20 stages.
- Very many separate merges of two long deployed lines, which both have missing parents, may take far
  longer. Such a read's memory is tested, but it hasn't been timed at full size.

Reads of a history take turns, in one of three queues. Writes wait in none of them.

| The project's commits, pairs, marks, deployments, rollbacks and incidents | Reads at once | Readers, with those waiting |
|-|-|-|
| Up to 10,000 | 4 | 1,000 |
| Up to 200,000 | 2 | 200 |
| More | 1 | 100 |

A reader who finds the queue full, or has waited for 15 s, gets 503 `busy` with `Retry-After`. A lone
read starts at once.

A reply stays in memory until its reader has taken it. Those of over 64 KB share 200 MB, in which
none counts for more than half, and a reader whose reply doesn't fit gets 503 `busy` too. One who
gets 200 may take as long as they like, unless they take nothing for 10 minutes. The server keeps up
to 10,000 connections, and then closes idle or slow ones to make room.

### Writes

A million commits import in about 22 s, newest or oldest first, also if their batches are a few
places out of order. Posting an old missing commit holds up other writes for about 3 s per million
commits after it, unless it has few ancestors. So can giving an original to a commit that has
copies, per million pairs that link it to others. Each such batch costs that again, so a history with
very many old gaps is slow to fill in.

A batch of commits or pairs may take 20 s of processor time, and any other write 1 s. One that takes
longer gets 422 `over_cpu`, and saves nothing.

**So an old gap in the largest histories may be impossible to fill.** slow/old_gap.stet has two
million commits, and 200 characters in the project's name and in each id. On one machine, posting its
later gap got 422 `over_cpu` after 20 s, so that commit stayed missing and the script failed. With
40-character ids, the same post took 10 s there. On another machine it passed, with the long ids, in
18 s.

### Memory

**However many people read, and however slowly, a server with a million commits stays within 2 GB,
and one with two million within 3 GB.** That leaves room for three stages, a million pairs, a million
marks and ordinary writes. Those figures also do as a limit, as in `STET_MEMORY=3G`. A read gets 507
if it would take the server past three quarters of its limit.

The scripts in slow/ check those two bounds, and these peaks were measured:

| Peak memory of a report | Alone | With 40 slow readers of a deployment, and writes |
|-|-|-|
| A million commits | 0.9 GB | 1.2 GB |
| A million, with a million pairs and a million marks | 1.3 GB | 1.5 GB |
| A million, and a million more that are missing | 1.6 GB | 1.8 GB |
| Two million, with a million pairs and a million marks | 2.1 GB | 2.3 GB |

Two more figures were measured. A full 10,000 connections take up to 0.2 GB, which is within the
bounds. With 1,000-byte titles and 20 stages, two million commits peak at 7.2 GB, and a read takes
10 s.

The rest were worked out from those measurements, and allow for the three quarters. That last history
needs a limit of 10 GB. If you expect thousands of connections, add 0.3 GB to a limit. These need more
than the bounds too:

| For each | Add |
|-|-|
| Stage after the third | 0.04 GB per million commits |
| Write that fills an old gap during a read | 0.45 GB per million commits or pairs after the gap. Writes run one at a time |
| Further million pairs | 0.4 GB |
| Further million marks | 0.1 GB |
| Million commits in other projects | 0.45 GB. Reads of the two smaller sizes can add 0.4 GB in all |

A project whose read needs over 8 GiB isn't supported, whatever its number of commits, and gets 507.
A write may take as much, and gets 413 if it needs more.

## What's proved, and what's tested

The proofs are about what a read answers, and not whether it finishes in time or fits in memory. They
take the store's word for how its tables work. "Contains" means by the ancestry that was posted, and
covers a change or any copy of it.

**They trust commits' dates.** A missing commit is taken not to hide a change or a copy that's dated
after that commit was deployed. If such a date is wrong, even by a second, delivered work can read as
`waiting` or `abandoned`, or get too long a lead time, until the missing commit is posted.

### Proved

- **Loading.** A read of a history works from all of its project's commits, pairs, deployments,
  rollbacks and incidents, as they were stored, and from no others. It leaves out every withdrawn
  deployment. A commit is marked just if its latest mark abandons it, and reopening wins a tie.
- **Lead times.** One that's measured runs from the commit to the first successful production
  deployment that contains it, and is never negative. It's `unknown` just if a missing commit could
  have delivered the change sooner. Otherwise it's `pending` if no deployment delivered the change,
  `misdated` if the change is dated after one that did, and else `measured`.
- **Stages.** A lead time is split unless its arrival at a stage is unknown. Each stage gets the wait
  that NOTES.md gives it, none is negative, and they add up to the lead time.
- **The waiting list** has each change that isn't abandoned or in what production is running, once
  and oldest first, and nothing else. A listed change is `unknown` in just two cases: production may
  be running it under a missing commit, or it's marked and only a missing commit can have delivered
  it.
- **What production is running** is its latest success, unless a rollback came at that time or later.
  Then it's what the latest rollback restored, and a tie goes to the one that goes furthest back.
- **Abandoned work.** A change is `abandoned` just if it's marked, no successful production
  deployment contains it, and no missing commit could have delivered it. Their list has each once,
  oldest first, and nothing else, and the report counts them.
- **No work gets lost.** Every posted commit is exactly one of live, on the waiting list, abandoned
  or a copy.
- **A deployment's `introduced`** has just the changes that it's known to have been the first to
  bring to its environment, each once.
- **No guesses.** Where dates are right, posting more commits changes no lead time, stage wait, status
  or `was_removed`, unless it was unknown. A change stays `introduced`, and a deployment whose
  `ancestry` was `known` introduced nothing else. That holds with or without marks. It's about
  commits alone: a late deployment, rollback, pair or mark, or a withdrawal, can change a known answer.
- **The report** counts each measured, unknown or misdated change once, in its own period, and no
  copy. A release counts once among those that failed, just if it didn't succeed, was rolled back or
  caused an incident. It's in `releases_unknown` just if its `ancestry` is `unknown`. If a period is
  cut in two, the parts' counts of lead times, releases and recoveries add up to those of the whole.
- **Withdrawals.** No route edits a deployment, or removes one without keeping it as withdrawn. One
  that's withdrawn stays so, and its id is never a deployment's again. None that a rollback or an
  incident names is withdrawn.
- **The stored records.** No route edits or removes a commit, a pair, a mark or a rollback, drops
  what's known of an incident, or changes a project's production. A pair or a mark names commits of
  its project. An incident's cause is a release of its project. A rollback is no earlier than the
  deployment that it undoes, and restores another success in that environment that's no later than
  that one. No route adds a deployment, a rollback, an incident or a mark that's dated before 2000.
- **Access.** Each route but `GET /healthz` asks for a token, and each that writes asks for a staff
  role. Checking the token, and giving that role to build tokens alone, are only tested.

### Checked as it runs

- Every change to the store is checked for a cycle among the parents, and for one among the pairs,
  and refused if it makes one. That check is proved to miss no cycle through the commits that it's
  given. That it's given each commit that's new or has a new original, and refuses nothing else, is
  only tested.
- That each commit is numbered after its parents is checked on every read that uses them.

### Only tested

These are compared with a plain model on made-up histories, which have missing and wrongly dated
commits, copies, marks, ties, rollbacks of old deployments and incidents:

- Putting the proved answers into each reply, and writing it as JSON.
- Finding the failures and their recovery times.
- The report's medians, percentiles, maximums and share, how a stage's changes divide between
  waited and skipped, and how `not_live` divides between waiting and unknown.
- `possibly_introduced`, the lists of missing commits, `live_in`, `copy_of`, and whether
  `was_removed` is true, false or null.
- Which of two deployments with the same time an environment is running.

Other tests cover that a route stores what was posted and accepts a valid record, that a withdrawal
takes just the deployment that it names out of the figures and the list of deployments, reading
`from` and `to`, paging and cursors, late and repeated records, races, crashes and disk faults. They
also cover that the order of pairs and marks changes no answer, the reply `too_long_ago`, which
refusal a request with several faults gets, that data from older builds opens, that no route
ignores a query name, how times beyond the calendar are shown, that readers take turns, that slow
readers get whole replies, and the bounds on memory. The times above were measured, and the tests hold
them only to looser limits.

`stet prove` checks the proofs, and `stet test --scripts` runs the tests. The scripts in slow/ run the
largest histories, and are too slow for that. After `stet build`, stop the example's server and run
them by hand, one at a time. They take about 20 minutes and 8 GB. On a slower machine,
slow/old_gap.stet can fail, as [Writes](#writes) explains.

    for script in slow/*.stet; do
      PROGRAM=$PWD/tmp/main DATA=$(mktemp -d) URL=http://127.0.0.1:8080 stet run $script
    done
