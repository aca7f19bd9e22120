#!/bin/sh
# Gives a spool's name to another folder during a run.
set -eu
. "$(dirname "$0")/helpers.sh"

contents() { (cd "$1" && find . -type f -exec cksum {} + | sort); }

# run_while SPOOL SWAP: runs with a command that does SWAP, and checks how the run ends.
run_while() {
  exits_with 1 "$PROGRAM" run "$1" --size 1 --jobs 1 -- sh -c "cat; $2" > received 2> log
  echo a | cmp - received
  echo 'parcels: the spool has been moved or replaced' | diff - log
}

echo b | exits_with 3 "$PROGRAM" run t --max-tries 1 false 2> log
contents t > before

echo a | run_while s 'mv s old; mv t s'
contents s | diff before -
test "$("$PROGRAM" show s 1)" = b
manifest_has s 'set aside: the command exited with 1'
manifest_has s 'complete through record 0 of 1, with 1 parcel waiting'
manifest_has old 'complete through record 1 of 1, with 0 parcels waiting'

# A link that's pointed elsewhere. The rest of the input stays in the run's own spool.
mkdir first
ln -s first link
printf 'a\nc\nd\n' | run_while link 'ln -sfn s link'
contents s | diff before -
test "$("$PROGRAM" run first --jobs 1 cat < /dev/null)" = "$(printf 'c\nd')"

# A spool that's only moved, or is removed, isn't made again.
echo a | run_while lost 'mv lost elsewhere'
echo a | run_while gone 'rm -r gone'
test ! -e lost -a ! -e gone
