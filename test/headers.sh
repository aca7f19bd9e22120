#!/bin/sh
# Sends headers from real command lines, through real pipes.
set -eu
. "$(dirname "$0")/helpers.sh"

label='echo "[$PARCEL_NUMBER $PARCEL_FIRST_RECORD-$PARCEL_LAST_RECORD $PARCEL_BYTES $PARCEL_CRC32]"; cat'
printf '1,a\n2,b\n3,c\n' | "$PROGRAM" run csv --header id,name --size 8 --jobs 1 -- sh -c "$label" > received
printf '[1 1-2 16 4d19c2a5]\nid,name\n1,a\n2,b\n[2 3-3 12 7686fedd]\nid,name\n3,c\n' | cmp - received
test -z "$(ls -A csv/parcels)"

# A command that reads only as many bytes as the header has, or the records, hasn't delivered.
printf '1,a\n2,b\n' | exits_with 3 "$PROGRAM" run unread --header id,name --max-tries 1 -- \
  sh -c 'dd bs=1 count=8 of=/dev/null 2>/dev/null' 2> log
grep -qF 'parcel 1 set aside' log
"$PROGRAM" show unread 1 > received
printf 'id,name\n1,a\n2,b\n' | cmp - received

# A header is used byte for byte, even if it looks like an option or isn't UTF-8.
every_byte=$(python3 -c 'import os; os.write(1, bytes(range(1, 10)) + bytes(range(11, 256)))')
for header in -- --help -1 ' ' '\n%s' "$(printf 'a\r')" "$every_byte"; do
  echo a | "$PROGRAM" run --header "$header" bytes cat > received
  printf '%s\na\n' "$header" | cmp - received
done

# The longest argument that Linux passes is more than a pipe holds.
header=$(printf %0131071d 0)
seq 100000 | "$PROGRAM" run long --header "$header" -- sh -c 'head -c "$PARCEL_BYTES"' > received
{ echo "$header"; seq 100000; } | cmp - received
