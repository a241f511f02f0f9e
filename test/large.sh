#!/bin/sh
# Runs a site that's far larger than a real one through the built program, $PROGRAM: 40 sections of
# 101 points, 8 floods, 20 fields, and 60 pipes in up to 4 barrels each, and then with gravel too.
set -eu

awk '
function sections(direction,    s, p, height) {
  for (s = 0; s < 20; s++) {
    printf "%s{\"distance\": %d, \"roughness\": 0.04, \"points\": [", s ? "," : "", s * 40
    for (p = -50; p <= 50; p++) {
      height = p * p < 9 ? p * p / 6 : 1.5 + p * p / 600 + 0.05 * sin(p * 7 + s)
      printf "%s[%d, %.3f]", (p > -50 ? "," : ""), p * 2, 100 + direction * s * 0.12 + height
    }
    printf "], \"flood_plain\": {\"left_bank\": -6, \"right_bank\": 6, \"roughness\": 0.07}}\n"
  }
}
BEGIN {
  printf "{\"name\": \"Large\", \"units\": \"si\", \"stream\": {\"slope\": 0.003, \"downstream\": ["
  sections(-1)
  printf "], \"upstream\": ["
  sections(1)
  printf "]}, \"road\": {\"elevation\": 104, \"overflow_length\": 40},"
  printf "\"trench\": {\"length\": 15, \"inlet_invert\": 99.9, \"outlet_invert\": 99.85,"
  printf "\"width\": 20, \"spacing\": 0.5, \"min_cover\": 0.3, \"max_pipes\": 4}, \"floods\": ["
  for (i = 1; i <= 8; i++) printf "%s{\"name\": \"F%d\", \"flow\": %d}", (i > 1 ? "," : ""), i, i * 4
  printf "], \"fields\": ["
  for (i = 1; i <= 20; i++) {
    printf "%s{\"name\": \"Field %d\", \"distance\": %d, \"elevation\": %.2f}", \
      (i > 1 ? "," : ""), i, i * 37, 103 + i * 0.1
  }
  printf "], \"fish\": {\"low_flows\": [0.1, 0.4], \"min_depth\": 0.15, \"max_speed\": 1,"
  printf "\"max_drop\": 0.1}, \"catalog\": ["
  for (i = 1; i <= 60; i++) {
    printf "%s{\"name\": \"P%d\", \"opening\": {\"shape\": \"circle\", \"diameter\": %.2f},", \
      (i > 1 ? "," : ""), i, 0.3 + i * 0.05
    printf "\"wall\": 0.1, \"roughness\": 0.024, \"inlet\": {\"form\": 1, \"k\": 0.0078, \"m\": 2,"
    printf "\"c\": 0.0379, \"y\": 0.69, \"entrance_loss\": 0.5}}\n"
  }
  print "]}"
}' > site.json

"$PROGRAM" --profiles site.json > report
grep -q '^Recommended: ' report

# The outlet is 0.15 below the bed, which is too deep for the 8 pipes that are under 0.75 high.
[ "$(grep -c '^Left out: P[1-8] is too deep' report)" = 8 ]
[ "$(grep -c '^[0-9]*\. [1-4] x P' report)" = 208 ]
if grep -q 'NaN\|Infinity' report; then exit 1; fi

# Every pipe fits when it's sunk, in all 4 numbers, and those 8 aren't too deep then.
sed '1s/^{/{"gravel": {"percents": [30], "roughness": 0.04, "max_speed": 4},/' site.json > gravel.json
"$PROGRAM" --profiles --dry-road gravel.json > dry &
dry_run=$!
"$PROGRAM" --profiles gravel.json > report
wait "$dry_run"
grep -q '^Recommended: ' report
[ "$(grep -c '^Left out: ' report)" = 8 ]
[ "$(grep -c '^[0-9]*\. [1-4] x P[0-9]*$' report)" = 208 ]
[ "$(grep -c '^[0-9]*\. [1-4] x P[0-9]* sunk 30%$' report)" = 240 ]
if grep -q 'NaN\|Infinity' report; then exit 1; fi

# --dry-road adds its paragraph, and nothing else.
grep -q '^Recommended for a dry road: ' dry
sed '/^Recommended for a dry road: /,/^$/d' dry | cmp - report
