# Notes

## Rules that must always hold
These hold within the "Limits" in README.md.

1. No line from the incident is left off my reading list, unless the same bytes are listed from another file, or I excluded its file. That holds even if a crash's zeros or a rotation came just before the line, or its file ends in zeros.
2. Every range starts and ends on a line boundary.
3. I'm not sent to read the same lines twice because a file was renamed, linked or copied. (The few exceptions are under "Copies and overlaps".)
4. A file that's found out of order is listed whole.
5. A minute is called a gap exactly when the service has no line for it, going by the timestamps and never by a file's name. Minutes that a crash's zeros lie across are never called a silence on that file's word, and those that an excluded file of the service may have are never called lost.
6. Text that a visitor or a file's name puts in a web server's line or an audit record never changes its time.
7. I'm always told if a file's answer rests on samples, or if a file that I didn't exclude couldn't be read.
8. A file that shrinks or moves during the search is examined again, so I never get stale offsets without a warning. Nor is a file that I named dropped without one because it was renamed, unless its new name is excluded. (The run learns which file I meant when it first looks at the path.)
9. An excluded file is never searched, put on a reading list or saved.
10. The program never changes or replaces my logs or anything else that was already there, apart from removing what a killed save of the same DIR left. Without `--save`, nothing is written.
11. The saved bytes are exactly those that the saved report lists, as the survey found them, however the logs rotate meanwhile.
12. The saved folder appears whole or not at all, and only I can read it and its files.

## Other rules
These are the ones that neither SPEC.md nor README.md gives.

### Lines
- A line with no timestamp belongs to the entry above it. Lines above a file's first timestamp go with its first entry.
- A `continued` row covers no minute. If several files begin at the next timestamp, each one's lines are listed, but copies only once. A file that's out of order begins at the timestamp nearest its top, and keeps its usual row for the whole file.
- A run of zeros ends a line however short it is, and belongs to the entry above it. Zeros at a file's very end finish no line.
- Zeros at a file's start are in no range, and the first line begins after them. Past 256 KiB, their end is found by halving. Up to 1 GiB, that's checked by reading them all, unless the text is shorter, has no zeros, and matches the file's space on its disk. A longer hole is only read if the file takes more space than the text that was found. If that file also ends in a zero, as lastlog does, only its first GiB is read.
- No call into C is made, even to ask where a hole ends.
- An unfinished last line covers no minute, and only gets its note if it belongs to the window. If it's a file's only line, and has a timestamp in the window, the file counts as a log with no range. Any other file with no whole timestamped line is named as not searched.
- A file isn't text if its first 4 KiB have a zero and no timestamp. But if they have no other odd control character, a timestamp in the 4 KiB after those zeros makes it a log, so long as they end within 1 GiB.

### Timestamps
- A line's timestamp has at most three words before it, or is in a time field, or is a web server's or the audit log's. It has to be in the line's first 64 KiB, and color codes such as `\e[0m` are ignored. A line that begins with a tab or two spaces has none.
- In JSON or logfmt, the record's first time field outranks any other time. A nested one only counts if the record has none of its own. JSON after a prefix, as `docker compose logs` prints it, is only dated by a stamp in the first four words.
- A date in the first four words outranks a leading epoch, which may be an id. For that alone, a tab ends a word as a space does. So does a carriage return or a form feed, if the date is a web server's or an audit record's.
- In a web server's line, a user's name doesn't count as a timestamp, and nor does one word in place of a proxy. If a user's name looks like a bracketed time, the one just before the quoted request counts.
- A timestamp that's ahead of the client's address or of `audit(` is taken for that of a program such as syslog, and outranks the line's own. So does the time field of a JSON or logfmt record that quotes such a line.
- After a date and spaces, an hour may have one digit.
- A timestamp with no year takes the latest year that puts it no more than two days after the file's last change.
- For gaps, a local time in the hour that clocks repeat has its first reading until the file's times step back. If a file's first timestamp is such a time, and its times never step back in that hour by more than the jitter, they cover their minutes by both readings. Its place on the list, and whether it makes a gap a silence, still go by the first.

### Order, samples and gaps
- A file that's out of order is listed even if none of its lines is in the window. Its row then says so, and comes after all but a `continued` row. Such a file doesn't make a gap a silence, since it may have been pieced together.
- A file with over 1 MiB of text gets the note that it was sampled even if the samples took in every line, but not if it's found out of order. That's its last note, and doesn't change the exit code. The times beside its range may be short of its earliest or latest line by up to the jitter.
- Gaps are the clock's minutes, cut to the window. A minute that hasn't ended is never a gap.
- Zeros lie across a gap if they're between the file's last entry before it and its first after it. If jitter takes a file back and forth over a very short gap, zeros at any of those steps count.

### Files and services
- Folders are searched to any depth. A service's files are in one folder, or in its subfolder named old, archive, archives, archived or rotated.
- A folder is one folder by whichever paths it's named. But if those aren't all full paths or all from one place, each gets its own deletion flags.
- For app.1.log to be a rotation, any kind of file or link named app.log will do. For app.1.log.gz, that name is app.log or app.log.gz. worker.2.log.1 always goes with worker.2.log.
- An inner number before a date, as in app.8080.2027-01-07.log, is always part of the service's name. An id that looks like a date, as in tenant-1000000001.log, is taken for one.
- A link inside a folder is only followed if it's also named on the command line. If it isn't, and it may be a service's file or its folder of old ones, that service's gaps aren't called lost.
- A file joins another name's service if it's a link to one of its files. So does a copy of a file's beginning, if one of the two is alone under its name, or both have the same service name in different folders. A file that was moved to an unrelated name, and shares nothing, is a service of its own.
- The highest number and the earliest date are next in line for deletion. The lowest number is flagged too if its lines are older than the highest's. Files that share that place are all flagged. A name with an ending such as .bak only counts if it also has a number or a date, and the whole rotation has such endings. A dated file that's alone in its service isn't flagged.

### Copies and overlaps
- A log is a copy if it has the same bytes as the start of another, from two lines on.
- An overlap begins at a timestamp, and counts as a copy if it runs to the end of one of the files. One line, or one line repeated, only counts if it begins both files, since a service may write it on both sides of a rotation. An overlap's first 4 KiB decide that. Nor is it an overlap if one file just begins with the trace lines that another ends with.
- A file that's out of order is left off the list if all of it is listed from another file. Otherwise the lines that it shares are cut from the other file's range. Two files that are out of order and overlap in part are both listed in full, since rule 4 outranks rule 3.
- A header stays listed even if all the lines below it are listed from another file, unless that file has it in the same place.
- A range is one piece. So lines that lie between a file's header and its own later lines are repeated if the other file that has them is out of order. So are the lines above a file's first timestamp, if either file has a header or is out of order.

### Files that change during the run
- If files come, go, move or shrink during the survey, or a read fails while two are compared, it starts again, for at most ten rounds. After that the report names them in a warning. Lines that are appended meanwhile may be left out.
- Any file that takes a name that I gave is surveyed, along with the one that had it. No other file of that folder is, not even a copy. If a named file has several new names, the one that's most like the old is used.
- If a named file is deleted, or can't be found in its folder, the warning gives the name that I gave, and its service's gaps aren't called lost. That holds even if it has moved to another folder that I named. For a symbolic link, the folder is the link's.
- A named file's latest name decides whether it's excluded. So it's surveyed if it's renamed from an excluded name to one that isn't, and there's no warning if it goes while it's excluded.
- A new file with a deleted named one's inode is told apart by when it was made. If the disk doesn't say, or its name is excluded, it's taken for the old one unless it's smaller and has another name.
- Excluded files may come, go and change without starting the survey again, unless a service that has other files gains its first excluded one, or loses its last.

### Excluding
- If a service has other files, an excluded one has no note but the one about deletion, and doesn't pass that flag to a newer file. Its times aren't known, so if it has its rotation's lowest or highest number, only the highest is flagged.
- An excluded name still counts as found, and as one of its service's names. So excluding worker.log doesn't make worker.1.log a service of its own. But an excluded file isn't compared with others, so a copy of it is listed in full, and doesn't join its service for being a copy.
- A link that isn't followed counts as a file, whatever it leads to, and is listed under "Skipped" if it leads to an excluded file. One that I name is matched by its own name, and isn't excluded if it leads to a folder.
- A name that can't be looked up is only excluded if its folder's listing shows that it isn't a folder. A path that I name has to be found, even if it matches.
- A name is counted once, however its path is spelled, so long as those are all full paths or all from one place. The count has no commas.
- A byte of a name that isn't UTF-8 counts as one character, both for a pattern and in a saved file's name.

### Saving
- Copying begins when a round has settled, or after the tenth. A change to a file whose range has been copied, or that has no range, doesn't start the survey again.
- A file counts as emptied if its first or last 512 bytes or its first timestamp are no longer those that were searched, or if its range differs between two readings. It then gets the note that it shrank.
- After the tenth round, a file that has been renamed is saved if it's still in the surveyed folders, or in its own if I named it, unless it has an excluded name when its copy begins. Its row has the old name. The warning names each file that changed, even if its range was saved.
- If a range then fails partway through its copy, the folder is begun again without it, and the other ranges have to be copied again.
- The limit is compared with all the ranges of the round that would be saved, and the two reports don't count. K, M and G are capitals. A number too large to count is no limit.
- A file's number has more than three digits from 1000 on. A size is always followed by "bytes", even if it's 1.
- DIR is inside a surveyed folder if its parent is that folder or is below it, once links are followed, or is one of those folders mounted in another place. It may be beside a file that's named by itself. A parent that's a file counts as missing.
- It's a failure to write if DIR can't be checked for any other reason, such as a parent that I may not enter. So it is if something takes DIR's name after the survey has begun, or another save of the same DIR is running.
- Exit code 3 outranks 1. The reason for it is printed before the report.
- A save removes what a killed save left in its temporary folder, and nothing else, even from a folder with that name. It's a bad request to survey that folder while saving to the same DIR. One that another user's killed save left has to be removed by hand, or another DIR chosen. A disk that fails just as it's being removed leaves it too.
