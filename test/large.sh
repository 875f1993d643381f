#!/bin/sh
# Races a whole school through the built program, $PROGRAM: 300 entries, 100 obstacles, and one
# curve that's traced with 10,000 points.
set -eu

awk 'BEGIN {
  printf "{\"start\": [0, 5], \"finish\": [10, 0], \"friction\": 0.1, \"obstacles\": ["
  for (i = 0; i < 100; i++) {
    printf "%s{\"shape\": \"circle\", \"center\": [%f, %f], \"radius\": 0.03}", i ? "," : "",
      0.6 + i % 10 * 0.9, -1.3 + int(i / 10) * 0.61
  }
  printf "], \"entries\": [{\"name\": \"Traced\", \"through\": ["
  for (i = 1; i < 10000; i++) printf "%s[%f, %f]", (i > 1) ? "," : "", i / 1000, 5 - sqrt(i) / 20
  printf "]}"
  for (i = 1; i < 300; i++) {
    printf ",{\"name\": \"Student %d\", \"through\": [[2, %f], [6, %f]]}", i, 1 + i / 80, i % 7 / 2 - 1
  }
  printf "]}"
}' > school.json

"$PROGRAM" school.json race.svg > results
test "$(wc -l < results)" -eq 302
test "$(grep -c '<polyline' race.svg)" -eq 301

# Somebody wins, and the challenger is no slower.
awk '$1 == "Challenger" { own = $2 } $1 == "1" { best = $(NF - 1) }
  END { exit !(own > 0 && own <= best) }' results

# A clearance changes no entry's row. The larger one has to give way, since the winner goes inside it.
for clearance in 0.05 0.28; do
  sed "s/\"friction\"/\"clearance\": $clearance, &/" school.json > wary.json
  "$PROGRAM" wary.json race.svg > "results$clearance"
  test "$(tail -n +3 "results$clearance")" = "$(tail -n +3 results)"
  awk '$1 == "Challenger" { own = $2 } $1 == "1" { best = $(NF - 1) }
    END { exit !(own > 0 && own <= best) }' "results$clearance"
done
test "$(grep -l 'inside the clearance' results0.05 results0.28)" = results0.28

# A class of 30 hands in the same curve with shakes of 2 cm, and one of them has 100,000 points.
mkdir class
awk 'BEGIN {
  for (student = 0; student < 30; student++) {
    file = "class/S" student ".svg"
    count = student ? 400 + student : 100000
    printf "<svg><circle id=\"start\"/><circle id=\"finish\" cx=\"10\" cy=\"5\"/><polyline points=\"" > file
    for (i = 0; i <= count; i++) {
      t = i / count
      printf "%f,%f ", 3 * t + 7 * t * t, 10 * t - 5 * t * t + 0.02 * sin(377 * t) > file
    }
    printf "\"/></svg>" > file
    close(file)
  }
}'

# Steadied, their times are within 0.5% of each other.
echo '{"start": [0, 5], "finish": [10, 0], "friction": 0.1, "wobble": 0.05}' > class.json
"$PROGRAM" class.json race.svg --drawings class > results
awk 'NR == 3 { best = $3 } END { exit !(NR == 32 && best < 2 && $1 != "-" && $3 < best * 1.005) }' results
