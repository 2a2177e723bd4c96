#!/bin/sh
# Runs each command of the built program, $PROGRAM, on 50,000 messages and one of 100 MB.
set -eu

expect_lines() {
  expected=$1
  shift
  "$PROGRAM" box "$@" > out
  [ "$(wc -l < out)" = "$expected" ] || { echo "$*: $(wc -l < out) lines, not $expected"; exit 1; }
}

"$PROGRAM" box init
awk 'BEGIN {
  for (n = 0; n < 50000; n++) {
    path = "box/cur/m" n ":2," (n % 10 == 0 ? "F" : "S")
    print "Subject: " (n % 5 == 0 ? "keep" : "other") "\n" > path
    close(path)
  }
}'

{ printf 'Subject: large\n\n'; head -c 100000000 /dev/urandom; } > large
id=$("$PROGRAM" box deliver < large)
"$PROGRAM" box show "$id" | cmp large -

echo 'Subject is keep -> Kept' > rules
expect_lines 50001 list
expect_lines 5001 list --unless read --dates
expect_lines 5000 list --if read --if 'Subject is keep' --unless 'older-than 1'
expect_lines 50001 changes ann
expect_lines 10000 file rules
expect_lines 0 mark "$id" --set flagged
expect_lines 0 move Kept "$id"
expect_lines 5000 expire Kept --days 0
expect_lines 10001 changes ann
expect_lines 5001 list Kept

# Picking more messages than the kernel's queue has room to report.
printf 'Subject is other -> Other\n  if trashed\n' > rules
expect_lines 40000 mark --from INBOX --if read --set trashed
expect_lines 0 mark --from INBOX --set trashed
expect_lines 40000 file rules --if read --dry-run
expect_lines 40000 move Trash --from INBOX --if trashed
expect_lines 40000 expire Trash --days 0 --if trashed --if 'Subject is other'

# A stray file stops nothing, and each name with a stray colon is refused.
mkdir box/.notes box/.Odd box/.Odd/cur
echo 'buy milk' > box/.notes/new
(cd box/.Odd/cur; touch $(seq -f 'o%g:b:2,F' 5000))
expect_lines 45000 changes ann
for command in "expire Odd --days 0" "mark --set read $(seq -f 'o%g' 5000)"; do
  "$PROGRAM" box $command 2> refused && exit 1
  [ "$(grep -c marks refused)" = 5000 ]
done
[ "$(ls box/.Odd/cur | grep -c ':b:2,F$')" = 5000 ]

# Marking across more folders than it may hold open at once.
mkdir $(seq -f 'box/.F%g' 1200) $(seq -f 'box/.F%g/new' 1200) $(seq -f 'box/.F%g/cur' 1200)
for n in $(seq 1200); do : > "box/.F$n/new/f$n"; done
(ulimit -n 1024; expect_lines 0 mark --set read $(seq -f 'f%g' 1200))
[ "$(ls box/.F*/cur | grep -c ':2,S$')" = 1200 ]

# Trimming 200,000 messages that all have the same time, so that each tie has to be settled.
mkdir box/.Alerts box/.Alerts/cur
(cd box/.Alerts/cur; seq -f 'a%06g:2,' 200000 | xargs touch -d '2001-01-01')
expect_lines 199998 expire Alerts --keep 2
[ "$(ls box/.Alerts/cur | paste -s -d ' ')" = 'a199999:2, a200000:2,' ]
