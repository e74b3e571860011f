#!/bin/sh
# Runs each command on a million lines that use every possible joint number.
set -eu

# Prints the model. With an argument of 1, a space slips into every tenth load.
model() {
  awk -v slip="$1" 'BEGIN {
    for (i = 1; i <= 99999; i++) printf "JOINT%5d%10.3f%10.3f%10.3f\n", i, i % 100, i / 100, 3.5
    for (i = 1; i < 99999; i++) {
      printf "BEAM %5d%5d%5d    0.0054     2.1E8%24s\n", i, i, i + 1, "&"
      print "&            1.63E-4   1.04E-5   3.70E-7"
    }
    for (i = 0; i < 700000; i++) {
      printf "LOAD %5d%s%10d%10.1f\n", i % 99999 + 1, slip && i % 10 == 0 ? " " : "", 500, -1250
    }
  }'
}

model 0 > sound
model 1 > slipped

[ "$("$PROGRAM" check sound)" = 'sound: no faults' ]
[ "$("$PROGRAM" show sound | wc -l)" -eq 999995 ]

"$PROGRAM" repair slipped repaired > report
grep -qx 'slipped: 70,000 faulty lines, 70,000 repaired in repaired, 0 left for you' report
cmp sound repaired

[ -z "$("$PROGRAM" questions slipped)" ]

# Every line is answered, from the last to the first.
"$PROGRAM" show sound | sort -rn > answers
"$PROGRAM" repair --answers answers slipped answered > report
grep -qx 'slipped: 70,000 faulty lines, 70,000 repaired in answered, 0 left for you' report
[ "$(grep -c '^  answer ' report)" -eq 70000 ]
cmp sound answered

# An editor puts tabs in every line.
unexpand -t 4 sound > tabbed
"$PROGRAM" repair --tabs 4 tabbed untabbed | tail -n 1 > report
grep -qx 'tabbed: 999,995 faulty lines, 999,995 repaired in untabbed, 0 left for you' report
cmp sound untabbed
