#!/bin/sh
# Thins ten years of nightly builds, each with 201 tests on up to three platforms.
set -eu

# One test changes its result every 500 nights, another is flaky, and arm is down one night in 7.
# A third test is skipped from night 100 on, so night 99 has to stay.
seq -f 'n/%04g' 0 3649 | xargs mkdir -p
awk 'BEGIN {
  for (t = 0; t < 198; t++) steady = steady sprintf("\"test_%d\":\"pass\",", t)
  for (night = 0; night < 3650; night++) {
    changes += night % 5 * 2
    tests = sprintf("{%s\"slow\":\"%s\",\"flaky\":\"%s\",\"off\":\"%s\"}", steady,
      int(night / 500) % 2 ? "fail" : "pass", night % 37 == 20 ? "fail" : "pass",
      night < 100 ? "pass" : "skip")
    arm = night % 7 == 3 ? "" : ",\"arm\":" tests
    file = sprintf("n/%04d/build.json", night)
    print "{\"branch\":\"main\",\"changes\":" changes ",\"platforms\":{\"x86\":" tests ",\"mac\":" tests arm "}}" > file
    close(file)
  }
}'

# The budget is what it takes to keep the protected builds and every 21st night, by hand.
sides="0099 0499 0500 0501 0999 1000 1499 1500 1999 2000 2499 2500 2998 2999 3000 3499 3500"
budget=$(cd n && du -kcs $sides $(seq -f '%04g' 0 21 3649) 3649 | tail -1 | cut -f1)

# Asking for every build as recent changes neither the budget nor what's protected.
"$PROGRAM" plan n --budget "${budget}K" --recent 3650 > all_recent 2> err
grep -q 'no room for' err
test "$(du -kcs $(awk '/^keep/ { print "n/" $2 }' all_recent) | tail -1 | cut -f1)" -le "$budget"
"$PROGRAM" plan n --budget "${budget}K" --recent 7 > last_week
test "$(grep ' recent$' last_week | awk '{ print $2 }' | xargs)" = "$(seq 3643 3648 | xargs)"

"$PROGRAM" thin n --budget "${budget}K" > report
test "$(grep -o '(.* protected)' all_recent)" = "$(grep -o '(.* protected)' report)"
test "$(du -kcs n/* | tail -1 | cut -f1)" -le "$budget"
for night in $sides; do test -d "n/$night"; done
grep -q '^keep  *0099 .* last to run off on ' report

# That choice's largest gap is 88 changes, so the program has to do as well on every platform.
awk '/the largest gap is/ { platforms++; if ($8 > 88) { print; bad = 1 } } END { exit bad || platforms != 3 }' report

"$PROGRAM" thin n --budget "${budget}K" | grep -qx 'Removed 0 builds.'

# The records of the builds that are gone still show each of the flaky test's 99 failures.
printf '1 * *\n3 * slow\n3 * off\n' > try.txt
"$PROGRAM" tests n --flaky try.txt > costs
grep -qE '^flaky +x86 +1 +198 +198 ' costs
grep -qE '^slow +x86 +3 +7 +7 +14 +0 +0 B$' costs
