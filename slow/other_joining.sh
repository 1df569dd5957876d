#!/bin/sh
# The tests have to pass whether or not anyone may join. This runs the last commit's with the setting
# that it doesn't have, in a scratch copy. Any arguments are passed to `stet test`.
set -e
copy=$(mktemp -d)
trap 'rm -rf "$copy"' EXIT
git clone --quiet "$(dirname "$0")/.." "$copy"
cd "$copy"
sed -e 's/= true$/= false/' -e t -e 's/= false$/= true/' share/joining.stet > flipped
mv flipped share/joining.stet
if git diff --quiet; then
  echo "anyone_may_join wasn't found in share/joining.stet" >&2
  exit 1
fi

grep anyone_may_join share/joining.stet
stet test "$@"
