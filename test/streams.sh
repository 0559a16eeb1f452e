#!/bin/sh
# Tries the built program's exit codes on real files and streams.
set -eu

expect_exit() {
  expected=$1
  shift
  code=0
  "$@" 2> err || code=$?
  if [ "$code" != "$expected" ]; then
    echo "$*: expected exit code $expected, but got $code: $(cat err)" >&2
    exit 1
  fi
}

cat > study <<'STUDY'
overlook 5%
limit 1%
rates 0.5% 2%
level screening check all passes 100
level spot check 1/10
STUDY

expect_exit 1 "$PROGRAM" study > out
grep -q "^REJECTED: it's over the limit when the defect rate is 2%" out

echo 'vary passes 1..200 at screening' >> study
expect_exit 0 "$PROGRAM" - < study > out
tail -n 1 out | grep -q '^ACCEPTED'

expect_exit 2 "$PROGRAM" missing
grep -q 'no such file or folder' err

expect_exit 0 "$PROGRAM" --help > out
grep -q -- '--exact' out

if [ -w /dev/full ]; then
  expect_exit 3 "$PROGRAM" study > /dev/full
  grep -q 'the output is incomplete' err
fi
