#!/bin/sh
# Runs the built program on real files, pipes and links.
set -eu

# Runs a command, saves what it prints in the files out and err, and checks its exit code.
expect_exit() {
  expected_code=$1
  shift
  code=0
  "$@" > out 2> err || code=$?
  if [ "$code" != "$expected_code" ]; then
    echo "$*: expected exit code $expected_code, but got $code: $(cat err)"
    exit 1
  fi
}

expect_text() {
  grep -qF -- "$2" "$1" || { echo "expected '$2' in $1, but got: $(cat "$1")"; exit 1; }
}

echo 'It&amp;#39;s a cafÃ©' | expect_exit 0 "$PROGRAM"
expect_text out "It's a café"

mkdir -p help/billing
echo 'Q&amp;A' > help/a.md
echo 'don?t' > help/billing/b.txt
expect_exit 1 "$PROGRAM" help --out fixed --report report.json
expect_text fixed/a.md 'Q&A'
cmp help/billing/b.txt fixed/billing/b.txt
expect_text report.json '"flag": "lost"'

# No other name for an original lets it be overwritten.
ln -s help/a.md soft.md
ln help/a.md hard.md
expect_exit 2 "$PROGRAM" help/a.md --out soft.md
expect_exit 2 "$PROGRAM" help/a.md --out hard.md
expect_exit 2 "$PROGRAM" --out help/a.md < help/a.md
ln -sf ../help/a.md fixed/a.md
expect_exit 2 "$PROGRAM" help --out fixed
expect_text help/a.md 'Q&amp;A'

# A hard link to one of a folder's articles is replaced, and not written through.
ln -f help/a.md fixed/a.md
expect_exit 1 "$PROGRAM" help --out fixed --report hard.md
expect_text help/a.md 'Q&amp;A'
