# Notes

## Open questions
- **Is a production deployment that didn't succeed a failed release?** The spec doesn't say what
  fails a release. Here it does, as do a rollback and an incident. The report counts each cause too.
- **Should the first recorded deployment count all of the history under it?** Here it does, as the
  spec's rule says. To keep old commits out of the figures, start the report after that deployment.
- **Who corrects a wrong record?** Nobody can: the spec only has build systems post, so nothing is
  edited or deleted.

## Rules that must always hold
1. A change's lead time ends at the first successful production deployment that contains it. A
   failed deployment doesn't end it, and deploying it again neither moves it nor counts it twice.
2. The waiting list has every change that production isn't running, and no other. So a rollback
   puts back the changes that it removed.
3. We're never given a guess. If a missing commit could change an answer, the answer is "unknown".
4. A release counts once in the share that failed, however many things went wrong with it.
5. What a build system was told is saved stays saved, and posting it again or late changes nothing.
6. Only build systems write, and only they and team members read.
