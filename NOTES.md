# Notes

## Open questions
None.

## Rules that must always hold
1. Each piece of work counts once. A change's lead time ends at the first successful production
   deployment that contains it or a copy of it. A failed deployment doesn't end it, and deploying it
   again neither moves it nor counts it twice.
2. No work gets lost. Every posted commit is exactly one of live, on the waiting list, abandoned or
   a copy. The waiting list has every change that production isn't known to be running, unless it's
   abandoned, so a rollback puts back the changes that it removed. A change that has or may have
   reached production is never abandoned.
3. We're never given a guess. If a missing commit could change an answer, the answer is "unknown",
   so posting that commit changes no other status, with or without marks. But "unknown" trusts
   commits' dates: a change or a copy that's dated after a missing commit was deployed is taken not
   to be under it. If it is, then posting that commit delivers the change, which may be `misdated`.
4. A release counts once in the share that failed, however many things went wrong with it.
5. What a build system was told is saved stays saved, unless it's a deployment that's withdrawn,
   which is then in no figure and no list, also after a restart. Posting a record again or late
   changes no figure, even then, and pairs and marks give the same answers in any order.
6. Only build systems write, and only they and team members read.
7. No stored record can break a project's reads: no commit is its own ancestor or a copy of itself,
   pairs and marks name posted commits, an incident's cause is a release of its project, and a
   rollback follows its deployment and restores an earlier success.
8. No deployment, rollback, incident or mark dated before 2000 is newly saved, and a refused post
   changes no figure.
9. Following `next` gives each deployment that remains once, and a bad cursor is never answered with
   a page.
10. However many people read, and however slowly, each gets the right answer or is told to try again,
    and the server stays within the memory that README.md gives. A reader who gets 200 and keeps
    reading gets the whole reply, and one slow reader shuts nobody out.
11. No request but `GET /healthz` is answered or carried out with a part of its query ignored.

## Other rules

### What's posted
- An id has 1 to 200 ASCII letters, digits or `._-+:@`, and starts with a letter or a digit. Ids are
  compared exactly, so an abbreviated hash, or one in capitals, is another commit.
- A project's stages can be changed, up to 20, but not its production. A new deployment has to be to
  one of its environments, and those to a stage that was dropped are kept.
- The first title that's posted for a commit is kept.
- An entry that's repeated within a batch is `already_known`.
- Pairs are independent of ancestry and dates, so a copy may be older than its original, or its
  ancestor.
- An incident is in production, and needn't name a release. It may end before the release that it
  blames finished, since a rollout can take days.
- A record from before 2000 that's already stored counts like any other, and can be posted again.
  Such an incident can still be given its cause and its end, even an end before 2000.

### The order of refusals
- A query name that a request doesn't take gets its 400 after a 401 or a 403, and before the project,
  the record or the body is looked at. The message gives the first such name.
- A batch of commits that would close a cycle gets 409 `cycle`, as one of pairs does. A pair's unknown
  commit gets its 422 first.
- An incident gets the first of `too_long_ago`, `ends_before_start`, `unknown_deployment` or
  `not_a_release`, `in_the_future` and `already_recorded`. In a project that doesn't exist, it gets
  `ends_before_start` if that applies, and otherwise 404.

### What's running
- What a stage is running is decided as README.md says for production, ties included.
- A failed deployment leaves its environment as it was. A successful one replaces what was running,
  so a hotfix from an older commit returns the changes that it lacks to the waiting list.
- A missing commit may hide any commit, apart from its own descendants and those dated after it was
  first deployed to that environment. It may hide a change if it may hide that commit or any copy.

### The figures
- The first recorded deployment counts all of the history under it. To keep old commits out of the
  figures, start the report after that deployment.
- A change that's rolled back isn't introduced again by a later deployment.
- A stage's wait runs from the stage before, in the project's present order, or from the commit. A
  stage is skipped if the change reached it out of turn or after production.
- Each deployment to production is a release, even of the same commit. A rollback isn't one, and
  fails only the release that it names.
- An incident's recovery runs from its start to its resolution, and stands in for that of the release
  that it names.
- With no incident, a release that was rolled back recovers at its first rollback, and a failed
  deployment at production's next success or rollback. Each is timed from when it finished.
- A period has the changes first delivered in it, the releases that finished in it and the failures
  that started in it. An unknown change goes by its first known delivery, or else its commit's date.
- A median or a 90th percentile that falls between two values is interpolated.
