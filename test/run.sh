#!/bin/sh
# Tests the output and exit codes of the built program, $PROGRAM, on a real file system.
set -e
export TZ=UTC

mkdir logs
printf '2026-01-06 13:59:00 calm\n2026-01-06 14:00:10 trouble\n\tat main\n' > logs/app.log.1
printf '2026-01-06 14:03:00 back\n2026-01-06 14:04:00 calm\n' > logs/app.log
ln -s app.log logs/current
ln -s ../elsewhere logs/outside
mkfifo logs/pipe

cat > expected <<'END'
From 2026-01-06 14:00:00 +00:00 to 2026-01-06 14:04:00 +00:00

logs/app.log
  14:00:10 - 14:00:10  read  logs/app.log.1  bytes 25-62  [NEXT IN LINE FOR DELETION]
  14:01:00 - 14:03:00  GAP   nothing survives for 2 minutes
  14:03:00 - 14:03:00  read  logs/app.log  bytes 0-25
  note: logs/app.log is the same file as logs/current

Skipped
  logs/outside wasn't searched: it's a link, which is only followed if you name it
  logs/pipe wasn't searched: it isn't a regular file
END
"$PROGRAM" --from '2026-01-06 14:00' --to '2026-01-06 14:04' logs > out 2>&1
diff expected out

code=0
"$PROGRAM" --from 1h missing 2> err || code=$?
test "$code" = 2
grep -q 'no such file or folder' err
