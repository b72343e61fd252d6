#!/bin/sh
# Runs the built program, $PROGRAM, on a real disk. It starts in an empty folder.
set -eu

# Runs a command, saves what it prints in the files out and err, and checks its exit code.
expect_exit() {
  expected_code=$1
  shift
  code=0
  "$@" > out 2> err || code=$?
  [ "$code" = "$expected_code" ] || { echo "$*: exit $code, not $expected_code: $(cat err)"; exit 1; }
}

expect_names() {
  names=$(LC_ALL=C ls -A "$1" | tr '\n' ' ')
  [ "$names" = "$2 " ] || { echo "$1 has $names, and not $2"; exit 1; }
}

# add_build FOLDER CHANGES
add_build() {
  mkdir -p "$1/lib"
  printf '{"branch":"main","changes":%s,"platforms":{"x86":{"io":"pass"}}}' "$2" > "$1/build.json"
  head -c 100000 /dev/urandom > "$1/lib/io.so"
}

echo "Space is counted to the byte as du counts it, with hard links and a sparse file."
for night in 1 2 3; do add_build "sizes/b$night" "$night"; done
ln sizes/b1/lib/io.so sizes/b2/shared
ln sizes/b1/lib/io.so sizes/b3/shared
truncate -s 1G sizes/b2/sparse
sync sizes/*/lib/io.so
used=$(du -B1 -cs sizes/* | tail -1 | cut -f1)
expect_exit 0 "$PROGRAM" thin sizes --budget "${used}B"
expect_names sizes ".remembered b1 b2 b3"
expect_exit 0 "$PROGRAM" thin sizes --budget "$((used - 1))B"
expect_names sizes ".remembered .removed b1 b3"
cmp sizes/b1/lib/io.so sizes/b3/shared

echo "A test's size is what du saves without the builds that it alone holds."
for night in 1 2 3 4 5 6; do add_build "costs/b$night" "$night"; done
sed -i s/pass/fail/ costs/b[456]/build.json
ln costs/b1/lib/io.so costs/b3/with-an-end
ln costs/b2/lib/io.so costs/b3/with-an-unprotected-build
ln costs/b3/lib/io.so costs/b4/with-the-other-side
sync costs/*/lib/io.so costs/*/build.json
with=$(du -B1 -cs costs/b[1346] | tail -1 | cut -f1)
without=$(du -B1 -cs costs/b[16] | tail -1 | cut -f1)
in_kib() { echo "$(($1 / 1024)).$(($1 % 1024 * 10 / 1024)) KiB"; }
expect_exit 0 "$PROGRAM" tests costs
grep -qE "^io +x86 +3 +1 +1 +2 +2 +$(in_kib $((with - without)))$" out
grep -qxF "Protected: 4 builds, $(in_kib "$with")." out

echo "Links protect builds by any path, and removal follows none of them."
for night in 1 2 3 4 5 6 7; do add_build "n/b$night" "$night"; done
odd_name=$(printf 'n/b8\377\n.')
add_build "$odd_name" 6
mkdir site outside
echo mine > outside/file
ln -s n alias
ln -s "$PWD/alias/b2" n/absolute
ln -s ../alias/b3/lib/io.so site/download
ln -s ../../b4/lib n/b7/lib/borrowed
ln -s ../../outside n/b5/outside
ln -s /proc/self/mounts n/b5/mtab
ln -s /dev/stdin n/b5/stdin
ln -s "../$(printf '%0300d' 0)" n/b5/too-long
ln -s loop n/loop
mkfifo n/b6/pipe
chmod -R a-w n/b6
expect_exit 1 "$PROGRAM" thin alias --budget 0B --links site
expect_names n ".remembered .removed absolute b1 b2 b3 b4 b7 loop"
expect_names outside file
grep -q 'exceed the budget by' err
expect_exit 1 "$PROGRAM" plan n --budget 0B

echo "A build that holds a --links folder stays, even if the run starts inside it."
for night in 1 2 3 4; do add_build "held/b$night" "$night"; done
expect_exit 1 env -C held/b2/lib "$PROGRAM" thin ../.. --budget 0B --links .
grep -q '^keep  *b2 .* holds the links folder \.$' out
expect_names held ".remembered .removed b1 b2 b4"

echo "A build with the longest name is remembered, and set aside when it's deleted."
long_name=$(printf '%0255d' 0)
add_build "long/$long_name" 1
expect_exit 0 "$PROGRAM" thin long --budget 1G
rm -r "long/$long_name"
expect_exit 0 "$PROGRAM" thin long --budget 1G
expect_names "long/.remembered/$long_name" gone-1.json

echo "A run waits for whoever has locked the folder."
expect_exit 124 flock n timeout 1 "$PROGRAM" thin n --budget 0B
test -d n/b3

echo "If the folder is replaced while a run waits its turn, nothing is removed."
for night in 1 2 3 4 5; do add_build "moving/b$night" "$night"; done
ln -s b3 moving/bug-17
exec 9< moving
flock 9
(exec 9<&-; exec "$PROGRAM" thin moving --budget 0B) &
for _ in $(seq 600); do
  ls -l "/proc/$!/fd" | grep -v ' 9 ->' | grep -q '/moving$' && break
  sleep 0.05
done
mv moving moved
mkdir moving
exec 9<&-
expect_exit 2 wait $!
expect_names moved "b1 b2 b3 b4 b5 bug-17"

echo "A plan may be given its folder by a descriptor."
expect_exit 1 "$PROGRAM" plan /dev/fd/3 --budget 0B 3< moved
grep -q '^keep  *b3 ' out

echo "A record that's a pipe is an error, and not a hang."
mkdir n/b9
mkfifo n/b9/build.json
expect_exit 2 timeout 20 "$PROGRAM" thin n --budget 0B
rm -r n/b9

echo "A flaky.txt that's a pipe or a dangling link is an error. A link to a file is followed."
mkfifo n/flaky.txt
expect_exit 2 timeout 20 "$PROGRAM" thin n --budget 0B
ln -sf "$PWD/outside/numbers" n/flaky.txt
expect_exit 2 "$PROGRAM" thin n --budget 0B
grep -q 'n/flaky.txt: no such file' err
echo '4 * io' > outside/numbers
expect_exit 1 "$PROGRAM" plan n --budget 0B

echo "--flaky may name a pipe, or /dev/null."
echo '4 * zip' | expect_exit 1 "$PROGRAM" plan n --budget 0B --flaky /dev/stdin
grep -q 'line 1 matches no test' err
expect_exit 1 "$PROGRAM" plan n --budget 0B --flaky /dev/null

echo "A script can tell that there was no room for the table of tests."
expect_exit 3 sh -c '"$PROGRAM" tests n > /dev/full'
grep -q 'the report is incomplete' err

echo "Builds are removed even if there's no room for the report."
expect_exit 3 sh -c '"$PROGRAM" thin n --budget 0B > /dev/full'
test ! -e n/b3
grep -q 'exceed the budget by' err
