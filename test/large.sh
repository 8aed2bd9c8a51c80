#!/bin/sh
# Runs a million events through the built program, $PROGRAM: 100,000 ordinary customers, and one who
# crosses over at each of 100,000 views.
set -eu

awk 'function row(minute, rest) { printf "2027-01-04T09:%02d:00Z,c%d,%s\n", minute, id, rest }
BEGIN {
  print "time,customer,device,event,name,design"
  for (id = 0; id < 100000; id++) {
    row(0, ",assign,transfer-form,guided")
    row(1, "phone,launch,,")
    row(2, "phone,download,transfer-form,")
    row(3, "phone,view," (id % 4 == 0 ? "transfer," : "home,"))
    row(4, "phone,action,transfer_sent,")
    row(5, "phone,launch,,")
    row(6, "phone,view," (id % 4 == 3 ? "home," : "transfer,"))
    row(7, "phone,action,transfer_sent,")
  }

  print "2027-01-04T09:00:00Z,busy,,assign,transfer-form,classic"
  print "2027-01-04T09:00:00Z,busy,phone,download,transfer-form,guided"
  print "2027-01-04T09:01:00Z,busy,phone,launch,,"
  for (n = 99999; n >= 0; n--) {
    printf "2027-01-04T10:00:00.%05d0Z,busy,%s,view,transfer,\n", n, n % 2 ? "tablet" n : "phone"
    printf "2027-01-04T10:00:00.%05d5Z,busy,,action,transfer_sent,\n", n
  }
}' > events.csv
cp "$(dirname "$0")/../example/experiments.json" .

"$PROGRAM" experiments.json events.csv > report
tr -s ' ' < report > squeezed
grep -qx 'Total 100,001 50,000 25,001 25,000' squeezed
grep -qx 'classic mixed 0 0 50,000 50,000' squeezed
grep -qx 'guided clean 0 50,000 0 50,000' squeezed
[ "$(grep -c ', mixed, saw both designs$' report)" = 25001 ]
[ "$(grep -c '^    2027.*Z saw ' report)" = 150000 ]

# Each of its 300,000 actions is a repeat if the log is given twice.
"$PROGRAM" experiments.json events.csv events.csv 2> warnings | tr -s ' ' > squeezed
grep -qx 'guided clean 0 100,000 0 100,000' squeezed
[ "$(cat warnings)" = \
  'exposure: events.csv repeats 300,000 actions from earlier files, and each repeat is counted' ]

"$PROGRAM" experiments.json events.csv --customer busy > timeline
[ "$(grep -c '^Exposed to' timeline)" = 100000 ]

"$PROGRAM" experiments.json events.csv --json > json
[ "$(tr '{' '\n' < json | grep -c '^"customer":')" = 100001 ]

"$PROGRAM" experiments.json events.csv --compare --within 1 | tr -s ' ' > squeezed
grep -qx 'assigned 1 1 100.0% 100,000 100,000 100.0% 0.0 -20.0 to +86.7' squeezed
grep -qx 'exposed 1 1 100.0% 75,000 75,000 100.0% 0.0 -20.0 to +86.7' squeezed
grep -qx 'clean 0 0 - 50,000 50,000 100.0% - -' squeezed
grep -qx 'held_back 0 25,000' squeezed
grep -qx 'wrong_download 1 0' squeezed

# A million listed ids take in the first 50,000 ordinary customers. The 12,500 of those who saw both
# designs are all named, however long that makes the warning.
awk 'BEGIN { for (id = 0; id < 1000000; id++) print (id < 50000 ? "c" : "absent") id }' > staff
"$PROGRAM" experiments.json events.csv --exclude staff 2> warnings | tr -s ' ' > squeezed
grep -qx 'Total 50,001 25,000 12,501 12,500' squeezed
grep -q '^exposure: left out 12,500 listed accounts that saw both designs of ' warnings
[ "$(tr ' ' '\n' < warnings | grep -c '^"c[0-9]*",*$')" = 12500 ]

"$PROGRAM" experiments.json events.csv --exclude staff --json > json 2> warnings
[ "$(tr '{' '\n' < json | grep -c '^"customer":')" = 50001 ]

"$PROGRAM" experiments.json events.csv --exclude staff --compare 2> warnings | tr -s ' ' > squeezed
grep -q '^assigned 1 1 100.0% 50,000 50,000 100.0% ' squeezed
grep -qx 'held_back 0 12,500' squeezed

# One bad id at the end of that list is found.
echo 'c50000,' >> staff
code=0
"$PROGRAM" experiments.json events.csv --exclude staff > report 2> warnings || code=$?
[ "$code" = 1 ]
[ ! -s report ]
[ "$(cat warnings)" = 'exposure: staff:1000001: the id contains a comma' ]

# A million damaged events: no launches, every download a second early, and each with a cell of two
# lines. Half of them are one customer's.
awk 'BEGIN {
  print "time,customer,device,event,name,design,note"
  for (n = 0; n < 500000; n++) {
    id = n % 2 ? "busy" : "c" n
    printf "2027-01-04T09:00:00Z,%s,,assign,transfer-form,guided,\n", id
    printf "2027-01-04T08:59:59Z,%s,phone,download,transfer-form,,\"cut\noff\"\n", id
  }
}' > damaged.csv
"$PROGRAM" experiments.json damaged.csv 2> warnings | tr -s ' ' > squeezed
grep -qx 'Total 250,001 0 0 250,001' squeezed
grep -q '^exposure: the logs have no launch row for "transfer-form", ' warnings
grep -q '^exposure: "transfer-form" has 500,000 blank downloads ' warnings
grep -q '^exposure: damaged.csv:3: .* 500,000 rows with a cell of several lines' warnings
