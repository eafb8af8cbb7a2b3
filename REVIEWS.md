# Reviews
The first review's bugs 1 and 4 and its last gap have since been mended, and so have the second's bugs 1 to 3. The owner has accepted the other findings as limits.

## 2027-01-07, at eb4b1cc
I ran the built program on about 30 kinds of timestamp, rotators' ways of naming files, ties, links, pipes, odd names and patterns, 20 places to save, a killed save, a survey of a saved folder, and up to 200,000 files. In 1,336 random rotations with overlaps, some with files excluded, the saved bytes matched a model of my own. So did 1,476 saves from a live rotator that renamed, or copied and emptied. I ran as root, so I didn't try files that can't be read.

Unless a case says otherwise, `TZ` is UTC, the window is 14:00 to 14:05 on 2026-01-06, and a line looks like `2026-01-06 14:01:00 text`. Each bug came with exit code 0 and no warning.

### Bugs, worst first
1. **Lines with a one-digit hour are missed, and called a silence.** MariaDB writes every time before 10:00 this way. Survey this file from 09:00 to 09:30 on 2026-01-06, with `--save`:

       2026-01-05 23:50:00 0 [Note] ready
       2026-01-06  9:05:10 0 [ERROR] Out of disk space
       2026-01-06 10:15:00 0 [Note] ready

   The error should be listed and saved, by rule 1 of NOTES.md, since README.md says that ISO 8601's relatives are read. The program said `nothing was logged for 30 minutes` and `Saved 0 bytes`.

2. **Hosts whose address follows a date become one service, so one hides the other's outage.** `2026-01-06_10.0.0.5.log` has a line in each minute. `2026-01-06_10.0.0.6.log` has other lines, which stop at 14:01. They should be two services, the second with a gap of 3 minutes, as they are when the address comes first. NOTES.md says that in a name with a date, another inner number is always part of the service's name. The program reported one service, `*.log`, with no gap, and flagged the first host's live log for deletion. `app.2026-01-06.8080.log` and `app.2026-01-06.8081.log` go the same way.

3. **pm2-logrotate's files are split from their live log, so minutes that survive are called lost.** `api-out__2026-01-06_14-02-00.log`, with two underscores, has 14:00 and 14:01. `api-out.log` has 14:02 to 14:04. The names differ only by a date, so this should be one service with no gap, as it is with one underscore. The program said `nothing survives for 2 minutes` of `api-out.log`, and `nothing survives for 3 minutes` of a service that it named `api-out_.log`. It flagged nothing for deletion.

4. **A visitor's text can replace a web server's timestamp.** In Apache's `vhost_combined` format, take ordinary requests at 14:00 and 14:01, and then this one:

       shop:443 203.0.113.9 - - [06/Jan/2026:14:02:00 +0000] "GET / HTTP/1.1" 200 5 "-" "probe ts=1900000000"

   All three should be listed, by rule 1, as they are without the leading `shop:443`. The program left the third off the list, and said `nothing was logged for 3 minutes`. A log whose lines all had the cookie `"sid=7; ts=1700000000"` got no range at all, and `nothing survives`.

5. **Files that were filled within one second are listed and saved newest first.** A storm of errors does this to a log that rotates by size. Put `line 1` to `line 10`, all stamped 14:01:00, two to a file, in `app.log.4` down to `app.log.1` and then `app.log`. README.md promises the oldest first. The program listed `app.log` first and `app.log.4` last, and saved the lines in the order 9, 10, 7, 8, 5, 6, 3, 4, 1, 2.

6. **Two ways of writing a zone are ignored.** With `TZ=America/New_York`, survey 14:00Z to 14:05Z on 2026-01-06. One file, last changed the next day, has `Jan  6 14:01:00.123 UTC: link down`. Another has PostgreSQL's `2026-01-06 17:01:00.123 +03 [12] LOG: x`. Both lines should be listed, since README.md only calls a time local if it has no zone, or a name other than UTC or GMT. For each, the program said `nothing survives for 5 minutes`.

7. **A service with very many files takes minutes, even if they're all excluded.** Take a one-line `api.log`, and a job's log for each minute, named like `job-20260106-1400.log`. With `--exclude 'job-*'`, only one file is read, so it should take seconds. It took 0.2 s for 10,000 files, and 116 s for 200,000. Without `--exclude`, 50,000 took 10 s and 100,000 took 42 s. Their times didn't overlap, so README.md's limit for files written side by side doesn't cover this. (All but the largest run had files five minutes apart, named `access-…`.)

### Known gaps, for the owner to decide
README.md or NOTES.md allows each of these. I saw each one, and each could hurt a user.

- **A crash's last words aren't saved.** If `app.log.1` ends in `2026-01-06 14:02:00 FATAL out of mem` with no line feed, a note gives its bytes. But the save leaves it out, though the file is next in line for deletion.
- **The middle of a stack trace isn't listed** if it fills a rotated file by itself. A note says that the file has no timestamp.
- **`logs/*` brings an excluded log back** if there's a link such as `current -> access.log`, since the shell names the link. With `--exclude 'access.log*'`, it was saved as `001-access.log`.
- **Minutes that only an excluded file has can be called a silence.** With 14:00 and 14:04 in `app.log`, and the minutes between in an excluded `app.log.1`, the report says `nothing was logged for 3 minutes`.
- **An old file that's out of order can stop a save.** One from 2020, with a step back of a second, counted in full toward `--save-limit`, and nothing was saved.
- **Some common rotations aren't recognized.** `app-1.log` and `app.log` are two services, and so are `postgresql-Mon.log` and `postgresql-Tue.log`. Each is said to have lost the other's minutes.
- **A worker's or a host's gap can be hidden.** `worker.log` hid the gap in `worker.1.log`, with no note. `a/x.log` hid the gap in `b/x.log`, which had the same lines until it stopped, with only a note about a copy.
- **Sampling can call a stray line's minute a silence.** The note about sampling is there, and `--read-all` finds the line.
- **A file with three holes can lose lines, even with `--read-all`.** With text at 1 MiB, 2 GiB and 4 GiB, the first text was missed. The report said `nothing survives`, with no note.
- **A file that begins in the second pass of a repeated hour** has the same minutes both listed and called a silence.

## 2027-01-07, a second review, at 6629de2
The code is as it was for the review above, so I looked elsewhere, and didn't try its bugs again. I ran the built program on files that are named one by one while they rotate, a deletion during a save, storms of one entry, holes, the repeated hour, and more names and timestamps.

I found nothing wrong with files and folders that can't be read or entered, with and without `--exclude`. For those, the program ran without root's right to ignore modes. Nor did I with a save into a read-only or a write-only folder, low limits on open files and on file size, a save of 4.5 GB, or odd values of `--from`, `--jitter` and `TZ`.

The zone, the window and the lines are as above. Each bug came with exit code 0 and no warning.

### Bugs, worst first
1. **A named file that's renamed during the run is dropped, and its minutes are called lost.** `app.log.1` has 14:00 and 14:01, `app.log` has 14:02 to 14:04, and `access.log` has 400 MB in the window. Name all three, as the shell does for `logs/*`, with `--save`. While `access.log` is being copied, rename `app.log.1` to `app.log.2` and `app.log` to `app.log.1`, and begin a new `app.log`. The program had already found the first two minutes, and they're still in that folder. So it should save them, or at least warn that it lost track of a file. SPEC.md says that it "recognizes one file under a new name", and rule 1 of NOTES.md says that no line is left off. It said `nothing survives for 2 minutes`, and saved 81 of the service's 135 bytes. A rotation during the search does the same without `--save`. If the folder is named, all 135 are saved.

2. **A log with a hole at its start and a crash's zeros at its end is taken for empty.** Emptying a log under its writer leaves the first, and a power cut can leave the second. In a new `app.log`, seek to byte 1,000,000, write a line for each of the five minutes, and then run `truncate -s +10000` on it. The lines should be listed, by rule 1, as they are with `+3000`. README.md says that this job is only tested, but the limit in NOTES.md needs three holes and 1 GiB, and this file has two and 1 MB. The program said `nothing survives for 5 minutes`, with no note, even with `--read-all`.

3. **A date in a path or a URL replaces the time of an audit record, or of a line with tabs between its columns.** Take this `audit.log`:

       type=SYSCALL msg=audit(1767708060.123:45): arch=c000003e syscall=2
       type=PATH msg=audit(1767708060.123:45): item=0 name="/backup/db-2026-01-06T15:01:00.sql" inode=1

   Both lines are from 14:01, and should be listed, since NOTES.md says that the audit log's stamp is read. The program left off the second, which names the file. With an earlier date in the name, it called a log of 7 MB out of order, and listed all of it. Or take this line, laid out like Zeek's, with a tab for each space:

       1767708060.123 Cx1 10.0.0.1 5000 10.0.0.2 80 GET /q?since=2026-01-01T00:00:00Z

   It should be listed, since only a date in the first four words outranks a leading epoch. The program said `nothing survives for 5 minutes`.

4. **Four more things beside a timestamp make the program miss its line.** Each of these lines is from 14:01, and should be listed, by rule 1. None was.
   - **The color reset that `tput sgr0` prints for xterm.** Put `\e[31mERROR \e(B\e[m2026-01-06 14:01:00 x` between lines from 13:00 and 15:00, where `\e` is an escape. NOTES.md says that color codes are ignored, and `\e[0m` is. The program said `nothing was logged for 5 minutes`.
   - **PM, unless it's spelled in one way.** `2026-01-06 02:01:00 PM x` is listed. For `2026-01-06 02:01:00 pm x`, `2026-01-06 02:01:00PM x` and `Jan  6 02:01:00 PM x`, the program said `nothing survives for 5 minutes`.
   - **A colon before the milliseconds, with a zone after them.** It said the same of `2026-01-06 15:01:00:123 +0100 x`.
   - **A UTF-8 byte order mark before JSON.** Begin a file with the mark and `{"level":"error","msg":"could not reach the database","time":"2026-01-06T14:01:00Z"}`, and add a record from 14:10. It said the same again. Without the mark, the line is listed.

5. **A rotated file whose date comes first is split from its live log.** `20260106-1402-01-access.log`, as Node's rotating-file-stream names it, has 14:00 and 14:01. `access.log` has 14:02 to 14:04. The names differ only by a date, so this should be one service with no gap, as it is with `access-20260106-1402-01.log`. The program said `nothing survives for 2 minutes` of `access.log`, and `nothing survives for 3 minutes` of `*-access.log`. It flagged nothing for deletion. It also split `app-2026-01-06 14-00-00.log` from `app-2026-01-06 14-02-00.log`.

6. **A compressed file with an unusual ending doesn't stop its minutes from being called lost.** Put a gzipped `app.log.1.tar.gz` or `app.log.1.gzip` beside an `app.log` that begins at 14:02. The gap should be `unknown`, since NOTES.md says that one beside a compressed log isn't final. The program saw that the file was compressed, but made it a service of its own, and said `nothing survives for 2 minutes` of the live log.

7. **A rotation to `.old` gets no deletion flag.** Samba renames `log.smbd` to `log.smbd.old`, over the one that was there. With 14:00 and 14:01 in `log.smbd.old`, and the rest in `log.smbd`, the first should be flagged. NOTES.md says that such an ending counts "if the whole rotation has such endings". The program listed both as one service, and flagged neither. It does flag `log.smbd.1.old`.

8. **An overlap that begins in a storm of one line is listed twice.** `app.log.1` has a line from 14:00, then `2026-01-06 14:01:00 ERROR retry` 200 times, and then lines from 14:02 and 14:03. `app.log` has all but the first of those, and a line from 14:04. The overlap runs to a file's end, and isn't only one line repeated, so rule 4 says to list it once, as the program does for 100 repeats. It listed both files in full, with no note. It also took a copy of `app.log` up to 14:03, named `keep.txt`, for a service of its own.

### Known gaps, for the owner to decide
README.md or NOTES.md allows each of these, or doesn't rule it out. I saw each one, and each could hurt a user.

- **Starting a save again throws away the only copy of a deleted file.** All of `app.log.1` and `app.log` had been copied, and a large `web.log` was being copied, when both services were rotated and the old `app.log.1` was deleted. The save began again because `web.log` had moved. It ended without those lines, with `nothing survives for 2 minutes`, exit code 0 and no warning.
- **An error with a stack trace that's written on both sides of a rotation is cut as a copy.** With the same two-line entry 50 times at the end of `app.log.1` and 50 times at the start of `app.log`, all in one second, only 50 were saved. A note calls the rest a copy. It also happens with one entry on each side.
- **A date in a trace's last line is taken for its timestamp.** `app.log.1` ended at 14:01 in a Python trace, with `ValueError: bad expiry 2026-02-01 00:00:00`. That line wasn't saved, and the lost minutes before `app.log` began were called a silence.
- **A thread's name can push the timestamp past the fourth word.** Cassandra's `ERROR [RMI TCP Connection(2)-127.0.0.1] 2026-01-06 14:01:00,123 x` was left off, between lines from `[main]`, and the window was called a silence.
- **One date in a message hides that a log's format isn't read.** A JSON log with Log4j's `timeMillis` had one message that said `token expires 2026-02-01T00:00:00Z`. It got `nothing survives`, and no note that it has no timestamps.
- **A number after a dash can be taken for a zone.** With a process's id, `2026-01-06 14:01:00,123-12-ERROR-x` was missed, and the same line with `-15` was listed.
- **A day with one digit isn't read before a month's name.** `Tue, 6 Jan 2026 14:01:00 +0000` was called a silence, between such lines from 31 December and 10 January.
- **A last number is always a rotation's, even with no live log.** `app.log.8080` hid the gap in `app.log.8081`, which was flagged for deletion.
- **Other ways of writing a date in a name aren't recognized.** Log4j's `app-01-06-2026-1.log` is split from `app.log`, and IIS's `u_ex26010613.log` from `u_ex26010614.log`. Each is said to have lost the other's minutes.
- **A rotation that goes round, as the JVM's does, has the wrong file flagged.** With `gc.log.1` the oldest and `gc.log.0` the newest of four, only `gc.log.3` was flagged.
- **Two logs that are linked to `/dev/null` join their services,** if the links are named, as by `logs/*`. Then `a.log.1` hid the gap in `b.log.1`.
- **A file that begins in the second pass of a repeated hour** does more harm than the review above says. It was listed and saved ahead of the file before it. In another run, the rest of a split trace at its top was left off, with no note.
