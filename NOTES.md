# Notes

## Open questions
SPEC.md is a short brief. These are the readings that were chosen, for the owner to overrule.

- **What is a service?** The files of one folder whose names differ only by a rotation's number, date or ending.
- **Which file is next in line for deletion?** The last of its rotation, going by the names. No rotator's settings are read, so a file is flagged even if its rotator would keep a few more.
- **Is a minute a gap if the service ran and just logged nothing?** Yes, but it's marked as a silence when one file has lines on both sides of it.
- **How far back must a timestamp step to be out of order?** By any amount, unless the user allows some jitter.
- **Are compressed logs searched?** No, since the brief says plain text. They're named, so that a gap beside one isn't taken as final.

## Rules that must always hold
1. No line from the incident is left off my reading list, unless the same bytes are listed from another file.
2. Every range starts and ends on a line boundary.
3. A minute is called a gap exactly when the service has no line for it, going by the timestamps and never by a file's name. If a file couldn't be read, I'm told.
4. I'm not sent to read the same lines twice because a file was renamed, linked or copied.
5. A file that shrinks or moves during the search is examined again, so I never get stale offsets without a warning.
6. A file that's found out of order is listed whole.
7. The survey never changes my logs.
