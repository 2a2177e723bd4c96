#!/bin/sh
# Runs each command of the built program, $PROGRAM, on a real disk. It starts in an empty folder.
set -eu

expect_same() {
  [ "$1" = "$2" ] || { echo "expected '$2', but got '$1'"; exit 1; }
}

printf 'From: Ann <ann@example.com>\nSubject: Lunch\n\nAt noon?\n' > letter
"$PROGRAM" box init
expect_same "$(stat -c %a box)" 700

id=$("$PROGRAM" box deliver < letter)
cmp letter "box/new/$id"
expect_same "$("$PROGRAM" box list | cut -f 1,2)" "$id	-"
"$PROGRAM" box show "$id" | cmp letter -

"$PROGRAM" box mark "$id" --set read --set flagged
cmp letter "box/cur/$id:2,FS"

"$PROGRAM" box move Work "$id"
cmp letter "box/.Work/cur/$id:2,FS"
expect_same "$("$PROGRAM" box folders | paste -s)" "INBOX	Work"

echo 'From has-address ann@example.com -> Friends' > rules
expect_same "$("$PROGRAM" box file rules --from Work)" "$id	Friends"
cmp letter "box/.Friends/cur/$id:2,FS"
expect_same "$("$PROGRAM" box changes ann)" "new	$id	Friends	FS"

touch -d '40 days ago' "box/.Friends/cur/$id:2,FS"
expect_same "$("$PROGRAM" box expire Friends --days 30)" ""
"$PROGRAM" box mark "$id" --clear flagged
expect_same "$("$PROGRAM" box expire Friends --days 50)" ""
expect_same "$("$PROGRAM" box expire Friends --days 30)" "$id"
expect_same "$(ls box/.Friends/cur)" ""
expect_same "$("$PROGRAM" box changes ann)" "deleted	$id	Friends	FS"
expect_same "$(ls box/tmp)" ""

# Names that aren't UTF-8, or that look like a way out, stay in their folder.
odd=$(printf 'a..\\..\377')
cp letter "box/new/$odd"
"$PROGRAM" box mark "$odd" --set read
"$PROGRAM" box move a.. "$odd"
cmp letter "box/.a../cur/$odd:2,S"
"$PROGRAM" box show ../../letter > shown 2> /dev/null || expect_same "$?" 1
expect_same "$(cat shown)" ""
