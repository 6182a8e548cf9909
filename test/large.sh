#!/bin/sh
# Runs $PROGRAM on the longest chain that a day can hold, on a day that's far busier than a
# lecture needs, and on a timetable whose meetings all have everyone for six hours or more.
set -eu

awk 'BEGIN {
  for (i = 0; i <= 1440; i++) print "people: P" i
  for (i = 1439; i >= 0; i--) printf "%d:%02d P%d, P%d\n", i / 60, i % 60, i, i + 1
}' > relay
"$PROGRAM" relay --from P0 -o relay.svg > report
grep -qF 'Reached 1,441 of 1,441 people.' report
grep -qF 'P0 and P1 at 00:00. Without it, 1,440 people miss out.' report
lit=$(sed -n '/id="last-frame"/,$p' relay.svg | grep -c 'class="person" color="#ffc94d"')
[ "$lit" = 1441 ]

# Every pair of 200 people meets once, so the source tells everyone.
awk 'BEGIN {
  for (i = 0; i < 200; i++) {
    print "people: P" i
    for (j = 0; j < i; j++) {
      minute = (i * 37 + j * 101) % 1440
      printf "%d:%02d P%d, P%d\n", minute / 60, minute % 60, i, j
    }
  }
}' > crowd
"$PROGRAM" crowd --from P0 --delay 10 -o crowd.svg > report
grep -qF 'Reached 200 of 200 people.' report
sort crowd | "$PROGRAM" - --from P0 --delay 10 -o - | cmp - crowd.svg

# Every meeting is on a chain, so each is replayed. It takes under a second, and the limit leaves
# room for a busy machine.
awk 'BEGIN {
  everyone = "P0"
  for (i = 1; i < 30; i++) everyone = everyone ", P" i
  print "people: " everyone
  for (end = 900; end < 1000; end++) printf "9:00-%d:%02d %s\n", end / 60, end % 60, everyone
}' > timetable
for memory in "" "--forget 2" "--delay 100 --forget 200"; do
  timeout 10 "$PROGRAM" timetable --from P0 $memory -o timetable.svg > report
  grep -qF 'Reached 30 of 30 people.' report
done
