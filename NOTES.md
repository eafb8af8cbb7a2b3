# Notes

## Rules that must always hold
These hold within "Limits" in README.md.

1. No line from the incident is left off my reading list, unless the same bytes are listed from another file, or I excluded its file. (Sampling can miss disorder in a large file. See `--read-all` in README.md.)
2. Every range starts and ends on a line boundary.
3. A minute is called a gap exactly when the service has no line for it, going by the timestamps and never by a file's name. If a file couldn't be read, I'm told, unless I excluded it. Minutes that an excluded file of the service may have are never called lost.
4. I'm not sent to read the same lines twice because a file was renamed, linked or copied. (The few exceptions are under "Files and services".)
5. A file that shrinks or moves during the search is examined again, so I never get stale offsets without a warning.
6. A file that's found out of order is listed whole.
7. The survey never changes my logs.
8. Minutes that a crash's zeros lie across are never called a silence on that file's word.
9. No line of the incident is left off because a crash's zeros or a rotation came just before it. (The limits for a rotation are under "Lines and times".)
10. I'm always told when a file's answer rests on samples.
11. The saved bytes are exactly those that the saved report lists, as the survey found them, however the logs rotate meanwhile.
12. Saving never changes or replaces anything that was already there, apart from removing what a killed save of the same DIR left. Without `--save`, nothing is written.
13. The saved folder appears whole or not at all, and only I can read it and its files.
14. An excluded file is never searched, put on a reading list or saved.
15. Without `--exclude`, neither form of the report says anything of excluding.
16. Text that a visitor or a file's name puts in a web server's line or an audit record never changes its time.
17. Zeros at a file's end never hide the lines before them. (The limits for holes that end past 1 GiB are under "Lines and times".)
18. A file that I named is never dropped without a warning because it was renamed during the run, unless its new name is excluded. (The run learns which file I meant when it first looks at the path.)

## Other rules
Lines and times:
- A line with no timestamp belongs to the entry above it. Lines above a file's first timestamp go with its first entry.
- If a service has an entry in the window, and none of its files has entries on both sides of the window's end, the lines above the next first timestamp are listed too, even if they're a header. Their row comes last, says `continued`, and covers no minute. If several files begin at that time, each one's lines are listed, but copies only once. A file that's out of order begins at the timestamp nearest its top, and keeps its usual row for the whole file.
- So the rest of a split trace is still left off if its file has no timestamp, which a note says, or if jitter, disorder or a wrong clock puts any file on both sides of the window's end.
- A run of zeros with text after it ends a line, as a line feed does, however short the run is. The zeros belong to the entry above them, and the text begins a new line. Zeros at a file's very end finish no line.
- A line's timestamp has at most three words before it, or is in a time field, or is a web server's or the audit log's. It has to be in the line's first 64 KiB, and color codes such as `\e[0m` are ignored, though `\e(B` isn't. A line that begins with a tab or two spaces has none.
- In JSON or logfmt, the record's first time field outranks any other time. A nested one only counts if the record has none of its own.
- A web server's line goes by its bracketed time, and an audit record by its own stamp, whatever follows those. Nor does a user's name count, or one word in place of a proxy. If a user's name looks like a bracketed time, the one just before the quoted request counts.
- A timestamp that's ahead of the client's address or of `audit(` is taken for that of a program such as syslog, and outranks those. So does the time field of a JSON or logfmt record that quotes such a line.
- A zone's name such as CET is ignored, so the time is local. A date in the first four words outranks a leading epoch, which may be an id. For that alone, a tab ends a word as a space does. JSON after a prefix, as `docker compose logs` prints it, is only dated by a stamp in those words.
- After a date and spaces, an hour may have one digit.
- A timestamp with no year takes the latest year that puts it no more than two days after the file's last change.
- A local time in the hour that clocks repeat is listed if either reading is in the window. For gaps, it's the first reading until the file's times step back.
- But if a file's first timestamp is such a time, and its times never step back in that hour by more than the jitter, its local times there cover their minutes by both readings. Its place on the list, and whether it makes a gap a silence, still go by the first.
- A last line that hasn't ended is in no range and covers no minute. A note gives its bytes if it belongs to the window. If it's a file's only line, and has a timestamp in the window, the file counts as a log with no range. Any other file with no whole timestamped line is named as not searched.
- Zeros at the start of a file, which emptying it under its writer leaves, are in no range. The first line begins after them. Past 256 KiB, their end is found by halving. Up to 1 GiB, that's checked by reading them all, unless the text is shorter, has no zeros, and matches the file's space on its disk. A hole of over 1 GiB is only read if the file takes more space than the text that was found. If such a file also ends in a zero, as lastlog does, only its first GiB is read, and it's named as not searched if the hole goes on past that.
- No call into C is made, to ask where holes end. So a hole that the disk's count of blocks doesn't explain is read, at up to 25 seconds for 20 GB. And in a file with three holes, lines before the second can be missed if that ends past 1 GiB.
- A timestamp that steps back by any amount puts its file out of order, unless the user allows some jitter. Such a file is listed whole even if none of its lines is in the window, and then it says so, and comes after all but a `continued` row.
- A minute is a gap even if the service ran and just logged nothing. It's marked as a silence when one file has lines on both sides of it, and no zeros between its last entry before the gap and its first after it. If jitter takes it back and forth over a very short gap, zeros at any of those steps count.
- A file that's out of order doesn't make a gap a silence, since it may have been pieced together.
- A file with over 1 MiB of text gets the note that it was sampled unless it's found out of order or `--read-all` is given, even if the samples happened to take in every line. That's its last note, and doesn't change the exit code.
- In a sampled file, the times beside a range may be short of its earliest or latest line by up to the jitter.
- Gaps are the clock's minutes, cut to the window. A minute that hasn't ended is never a gap.

Files and services:
- A service is the files of one folder whose names differ only by a rotation's number, date or ending. README.md has the forms that aren't recognized.
- Compressed logs aren't searched. They're named, so that a gap beside one isn't taken as final. That needs a usual ending such as .gz, and not .tar.gz or .gzip.
- Folders are searched to any depth. A subfolder named old, archive, archives, archived or rotated holds its parent's services.
- A number between a dot and a name's ending is a rotation's exactly if the survey also finds that name without the number, in a folder that holds the same services. Any kind of file or link counts as found. For app.1.log.gz that name is app.log or app.log.gz. Otherwise the number is part of the service's name.
- worker.2.log.1 always goes with worker.2.log. In a name with a date, as in app.8080.2027-01-07.log, an inner number before the date is always part of the service's name, and one straight after it is part of the date. An id that looks like a date, as in tenant-1000000001.log, is taken for one.
- A folder is one folder by whichever paths it's named. But if those aren't all full paths or all from one place, each gets its own deletion flags.
- A file isn't text if its first 4 KiB have a zero and no timestamp. But if they have no other odd control character, a timestamp in the 4 KiB after those zeros makes it a log, so long as they end within 1 GiB.
- A link inside a folder is only followed if it's also named on the command line. If it isn't, and it may be a service's file or its folder of old ones, that service's gaps aren't called lost.
- A file joins another name's service if it's a link to one of its files. So does a copy of a file's beginning, if one of the two is alone under its name, or both have the same service name in different folders. A file that was moved to an unrelated name, and shares nothing, is a service of its own.
- A log is a copy if it has the same bytes as the start of another, from two lines on. So if two hosts log the same lines at the same times, and then one dies, its gap is hidden. Only the note about a copy shows it.
- An overlap begins at a timestamp, and counts as a copy if it runs to the end of one of the files. One line, or one line repeated, only counts if it begins both files, since a service may write it on both sides of a rotation. An overlap's first 4 KiB decide that. Nor is it an overlap if one file just begins with the trace lines that another ends with.
- A file that's out of order is left off the list if all of it is listed from another file. Otherwise the lines that it shares are cut from the other file's range. Two files that are out of order and overlap in part are both listed in full, since "listed whole" outranks "no line twice".
- A header stays listed even if all the lines below it are listed from another file, unless that file has it in the same place.
- A range is one piece. So lines that lie between a file's header and its own later lines are repeated if the other file that has them is out of order. So are the lines above a file's first timestamp, if either file has a header or is out of order.
- The file that's next in line for deletion is the last of its rotation, going by the names. No rotator's settings are read, so it's flagged even if its rotator would keep a few more.
- The highest number and the earliest date are next in line for deletion. The lowest number is flagged too if its lines are older than the highest's. Files that share that place are all flagged. A name with an ending such as .bak only counts if it also has a number or a date, and the whole rotation has such endings. A dated file that's alone in its service isn't flagged.
- If files come, go, move or shrink during the survey, or a read fails while two are compared, it starts again, for at most ten rounds. After that the report names them in a warning. Lines that are appended meanwhile may be left out.

Files that I name one by one:
- One that's renamed within its folder is surveyed under its new name, and so is any file that takes a name that I gave. No other file of that folder is, not even a copy. If it has several new names, the one that's most like the old is used.
- If it's deleted, or can't be found in that folder, the warning gives the name that I gave, and its service's gaps aren't called lost. That holds even if it has moved to another folder that I named. For a symbolic link, the folder is the link's.
- Its latest name decides whether it's excluded. So it's surveyed if it's renamed from an excluded name to another, and there's no warning if it goes while it's excluded.
- A new file with a deleted one's inode is told apart by when it was made. If the disk doesn't say, or its name is excluded, it's taken for the old one unless it's smaller and has another name.

Excluding:
- A symbolic link to an excluded file is only followed if I name it. Otherwise it's listed under "Skipped", so `current -> access.log` doesn't bring the excluded log back.
- If a service has other files, its excluded ones are still its files, like compressed ones. One that's next in line for deletion keeps that note, in place of passing the flag to a newer file. It has no other note.
- An excluded name still counts as found, and as one of its service's names. So excluding worker.log doesn't make worker.1.log a service of its own. But an excluded file isn't compared with others, so a copy of it is listed in full, and doesn't join its service for being a copy.
- An excluded file's times aren't known. So if it has its rotation's lowest or highest number, only the highest is flagged for deletion.
- A link that isn't followed counts as a file, whatever it leads to. One that I name is matched by its own name, and isn't excluded if it leads to a folder.
- A name that can't be looked up is only excluded if its folder's listing shows that it isn't a folder. A path that I name has to be found, even if it matches.
- A name is counted once, however its path is spelled, so long as those are all full paths or all from one place. A byte of a name that isn't UTF-8 counts as one character. The count has no commas.
- Excluded files may come, go and change without starting the survey again, unless a service that has other files gains its first excluded one, or loses its last.

Saving:
- Copying begins when a round has settled, or after the tenth. A change to a file whose range has been copied, or that has no range, doesn't start the survey again.
- A file counts as emptied if its first or last 512 bytes or its first timestamp are no longer those that were searched, or if its range differs between two readings. It then gets the note that it shrank.
- After the tenth round, a file that has been renamed is saved if it's still in the surveyed folders, or in its own if I named it, unless it has an excluded name when its copy begins. Its row has the old name, and the warning names it.
- After the tenth round, if a range fails partway through its copy, the folder is begun again without it, and the other ranges have to be copied again. The warning also names a file that changed though its range was saved.
- The limit is compared with all the ranges of the round that would be saved, and the two reports don't count. K, M and G are capitals. A number too large to count is no limit.
- A file's number has more than three digits from 1000 on. A byte of a name that isn't UTF-8 counts as one character. A size is always followed by "bytes", even if it's 1.
- DIR is inside a surveyed folder if its parent is that folder or is below it, once links are followed, or is one of those folders mounted in another place. It may be beside a file that's named by itself.
- A parent that's a file counts as missing. If DIR can't be checked for any other reason, such as a parent that I may not enter, that's a failure to write.
- If something takes DIR's name after the survey has begun, or another save of the same DIR is running, that's a failure to write, with the report and exit code 3.
- Exit code 3 outranks 1. The reason for it is printed before the report.
- The temporary folder is named `.partial-tree-of-` and DIR's last part. A save removes what a killed save left there, and nothing else, even from a folder with that name. One that another user's killed save left has to be removed by hand, or another DIR chosen. A disk that fails just as it's being removed leaves it too.
- It's a bad request to survey that temporary folder while saving to the same DIR, since the save would clear it away.
