# Reviews

## 2027-01-07, at eb4b1cc
I ran the built program on about 30 kinds of timestamp, rotators' ways of naming files, ties, links, pipes, odd names and patterns, 20 places to save, a killed save, a survey of a saved folder, and up to 200,000 files. In 1,336 random rotations with overlaps, some with files excluded, the saved bytes matched a model of my own. So did 1,476 saves from a live rotator that renamed, or copied and emptied. I ran as root, so I didn't try files that can't be read.

Unless a case says otherwise, `TZ` is UTC, the window is 14:00 to 14:05 on 2026-01-06, and a line looks like `2026-01-06 14:01:00 text`. Each bug came with exit code 0 and no warning.

### Bugs, worst first
1. **Lines with a one-digit hour are missed, and called a silence.** MariaDB writes every time before 10:00 this way. Survey this file from 09:00 to 09:30 on 2026-01-06, with `--save`:

       2026-01-05 23:50:00 0 [Note] ready
       2026-01-06  9:05:10 0 [ERROR] Out of disk space
       2026-01-06 10:15:00 0 [Note] ready

   The error should be listed and saved, by rule 1 of NOTES.md, since README.md says that ISO 8601's relatives are read. The program said `nothing was logged for 30 minutes` and `Saved 0 bytes`.

2. **Hosts whose address follows a date become one service, so one hides the other's outage.** `2026-01-06_10.0.0.5.log` has a line in each minute. `2026-01-06_10.0.0.6.log` has other lines, which stop at 14:01. They should be two services, the second with a gap of 3 minutes, as they are when the address comes first. NOTES.md says that in a name with a date, another inner number is always part of the service's name. The program reported one service, `*.log`, with no gap, and flagged the first host's live log for deletion. `app.2026-01-06.8080.log` and `app.2026-01-06.8081.log` go the same way.

3. **pm2-logrotate's files are split from their live log, so minutes that survive are called lost.** `api-out__2026-01-06_14-02-00.log`, with two underscores, has 14:00 and 14:01. `api-out.log` has 14:02 to 14:04. The names differ only by a date, so this should be one service with no gap, as it is with one underscore. The program said `nothing survives for 2 minutes` of `api-out.log`, and `nothing survives for 3 minutes` of a service that it named `api-out_.log`. It flagged nothing for deletion.

4. **A visitor's text can replace a web server's timestamp.** In Apache's `vhost_combined` format, take ordinary requests at 14:00 and 14:01, and then this one:

       shop:443 203.0.113.9 - - [06/Jan/2026:14:02:00 +0000] "GET / HTTP/1.1" 200 5 "-" "probe ts=1900000000"

   All three should be listed, by rule 1, as they are without the leading `shop:443`. The program left the third off the list, and said `nothing was logged for 3 minutes`. A log whose lines all had the cookie `"sid=7; ts=1700000000"` got no range at all, and `nothing survives`.

5. **Files that were filled within one second are listed and saved newest first.** A storm of errors does this to a log that rotates by size. Put `line 1` to `line 10`, all stamped 14:01:00, two to a file, in `app.log.4` down to `app.log.1` and then `app.log`. README.md promises the oldest first. The program listed `app.log` first and `app.log.4` last, and saved the lines in the order 9, 10, 7, 8, 5, 6, 3, 4, 1, 2.

6. **Two ways of writing a zone are ignored.** With `TZ=America/New_York`, survey 14:00Z to 14:05Z on 2026-01-06. One file, last changed the next day, has `Jan  6 14:01:00.123 UTC: link down`. Another has PostgreSQL's `2026-01-06 17:01:00.123 +03 [12] LOG: x`. Both lines should be listed, since README.md only calls a time local if it has no zone, or a name other than UTC or GMT. For each, the program said `nothing survives for 5 minutes`.

7. **A service with very many files takes minutes, even if they're all excluded.** Take a one-line `api.log`, and a job's log for each minute, named like `job-20260106-1400.log`. With `--exclude 'job-*'`, only one file is read, so it should take seconds. It took 0.2 s for 10,000 files, and 116 s for 200,000. Without `--exclude`, 50,000 took 10 s and 100,000 took 42 s. Their times didn't overlap, so README.md's limit for files written side by side doesn't cover this. (All but the largest run had files five minutes apart, named `access-…`.)

### Known gaps, for the owner to decide
README.md or NOTES.md allows each of these. I saw each one, and each could hurt a user.

- **A crash's last words aren't saved.** If `app.log.1` ends in `2026-01-06 14:02:00 FATAL out of mem` with no line feed, a note gives its bytes. But the save leaves it out, though the file is next in line for deletion.
- **The middle of a stack trace isn't listed** if it fills a rotated file by itself. A note says that the file has no timestamp.
- **`logs/*` brings an excluded log back** if there's a link such as `current -> access.log`, since the shell names the link. With `--exclude 'access.log*'`, it was saved as `001-access.log`.
- **Minutes that only an excluded file has can be called a silence.** With 14:00 and 14:04 in `app.log`, and the minutes between in an excluded `app.log.1`, the report says `nothing was logged for 3 minutes`.
- **An old file that's out of order can stop a save.** One from 2020, with a step back of a second, counted in full toward `--save-limit`, and nothing was saved.
- **Some common rotations aren't recognized.** `app-1.log` and `app.log` are two services, and so are `postgresql-Mon.log` and `postgresql-Tue.log`. Each is said to have lost the other's minutes.
- **A worker's or a host's gap can be hidden.** `worker.log` hid the gap in `worker.1.log`, with no note. `a/x.log` hid the gap in `b/x.log`, which had the same lines until it stopped, with only a note about a copy.
- **Sampling can call a stray line's minute a silence.** The note about sampling is there, and `--read-all` finds the line.
- **A file with three holes can lose lines, even with `--read-all`.** With text at 1 MiB, 2 GiB and 4 GiB, the first text was missed. The report said `nothing survives`, with no note.
- **A file that begins in the second pass of a repeated hour** has the same minutes both listed and called a silence.
