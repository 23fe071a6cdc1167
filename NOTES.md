# Notes

## Open questions
None.

## Rules that must always hold
1. Each piece of work counts once. A change's lead time ends at the first successful production
   deployment that contains it or a copy of it. A failed deployment doesn't end it, and deploying it
   again neither moves it nor counts it twice.
2. The waiting list has every change that production isn't known to be running, unless it's
   abandoned, and no other. So a rollback puts back the changes that it removed.
3. We're never given a guess. If a missing commit could change an answer, the answer is "unknown".
   But "unknown" trusts commits' dates: a change or a copy that's dated after a missing commit was
   deployed is taken not to be under it. If it is, then posting that commit delivers the change,
   which may be `misdated`.
4. A release counts once in the share that failed, however many things went wrong with it.
5. What a build system was told is saved stays saved, unless it's a deployment that's withdrawn.
   Posting it again or late changes no figure, even then.
6. Only build systems write, and only they and team members read.
7. No stored record can break a project's reads: no commit is its own ancestor or a copy of itself,
   pairs and marks name posted commits, an incident's cause is a release of its project, and a
   rollback follows its deployment and restores an earlier success.
8. No deployment, rollback, incident or mark dated before 2000 is newly saved, and a refused post
   changes no figure.
9. Following `next` gives each deployment that remains once, and a bad cursor is never answered with
   a page.
10. However many people read at once, each gets the right answer or is told to try again.
11. No work gets lost. Every posted commit is exactly one of live, on the waiting list, abandoned or
    a copy, and a change that has or may have reached production is never abandoned.
12. The same pairs and marks give the same answers, in whatever order and however often they're
    posted.
13. A withdrawn deployment is in no figure and no list, also after a restart.
14. Where commits are rightly dated, posting a missing commit changes no status but `unknown`, with
    or without marks.
15. No request but `GET /healthz` is answered or carried out with a part of its query ignored.
16. However many people read, and however slowly, the server stays within the memory that README.md
    gives. A reader who gets 200 and keeps reading gets the whole reply, and one slow reader shuts
    nobody out.

## Other rules
- Everyone with a token sees every project. A project is one repository.
- A query name that a request doesn't take gets its 400 after a 401 or a 403, and before the project,
  the record or the body is looked at. The message gives the first such name.
- A project whose read needs over 8 GiB isn't supported, whatever its number of commits, and gets
  507.
- A read that takes over two minutes to work out is stopped, and gets 503. Sending it has no limit.
- No record is edited, and only a deployment can be taken back, by withdrawing it. An incident can
  only gain its cause and its end.
- A deployment that a rollback or an incident names can't be withdrawn, and gets 409
  `deployment_in_use`, even if it was posted by mistake.
- A withdrawal is final, and its id stays taken. Posting the same deployment again gets 200, like any
  repeat, and doesn't bring it back. Another one with that id gets 409.
- A new rollback or incident can't name a withdrawn deployment, and gets 422 `unknown_deployment`.
- A cursor that was good stays good, whatever is withdrawn. If nothing older remains, its page is
  empty.
- A project's stages can be changed, up to 20, but not its production. A new deployment has to be to
  one of its environments, and those to a stage that was dropped are kept.
- An id has 1 to 200 ASCII letters, digits or `._-+:@`, and starts with a letter or a digit. Ids are
  compared exactly, so an abbreviated hash is another commit.
- A commit has up to 100 parents and 1,000 bytes of title. The first title that's posted is kept.
- A batch of commits, pairs or marks is saved whole or not at all. One that would close a cycle gets
  409, but a pair's unknown commit gets its 422 first. An entry that's repeated is `already_known`.
- Every posted commit is a change, even a merge, unless it has an original. A copy is in no figure
  and no list of changes, but still serves as ancestry.
- A deployment contains a change if it contains that commit or any copy of it, however indirect. A
  copy doesn't bring its original's ancestors. A lead time starts at the change's own date.
- Pairs are independent of ancestry and dates, so a copy may be older than its original, or its
  ancestor.
- A commit's mark with the latest `at` decides, and false wins a tie. It says nothing of the
  commit's ancestors. A mark on a copy is saved, and has no effect.
- A marked change is `abandoned` only while its lead time is `pending`, even if a stage is running
  it. If a missing commit may have been all that delivered it, it's `unknown`. Once it's known to
  have reached production, it reads as if it had no mark.
- A deployment, a rollback, an incident or a mark may be dated at most 5 minutes ahead of the
  server's clock. A commit may have any date, since refusing it would leave a gap in the history.
- A record from before 2000 that's already stored counts like any other, and can be posted again.
  Such an incident can still be given its cause and its end, even an end before 2000.
- If times tie, deployments go in the order of their ids, and come before rollbacks. Of rollbacks
  that tie, the last is the one that goes furthest back.
- A failed deployment leaves its environment as it was. A successful one replaces what was running,
  so a hotfix from an older commit returns the changes that it lacks to the waiting list.
- The first recorded deployment counts all of the history under it. To keep old commits out of the
  figures, start the report after that deployment.
- A change that's rolled back keeps its lead time, and no later deployment introduces it again.
- A missing commit may hide any commit, apart from its own descendants and those dated after it was
  first deployed to that environment. It may hide a change if it may hide that commit or any copy.
- A stage's wait runs from the stage before, or from the commit. A stage is skipped if the change
  reached it out of turn or after production. If one arrival is unknown, so is the whole split.
- Each deployment to production is a release, even of the same commit. A rollback isn't one, and
  fails only the release that it names.
- A release has failed if it didn't succeed, was rolled back or caused an incident.
- An incident may end before the release that it blames finished, since a rollout can take days.
- An incident is in production, and needn't name a release. Its recovery runs from its start to its
  resolution, and stands in for that of the release that it names.
- With no incident, a release that was rolled back recovers at its first rollback, and a failed
  deployment at production's next success or rollback. Each is timed from when it finished.
- A period has the changes first delivered in it, the releases that finished in it and the failures
  that started in it. An unknown change goes by its first known delivery, or else its commit's date.
- A median or a 90th percentile that falls between two values is interpolated.
