#!/bin/sh
# Tests the built program, $PROGRAM, on real files. It runs in an empty folder.
set -eu

echo '<book><p>一。「二。三。」</p></book>' > book.xml
echo '[{"name": "a", "limit": 7, "punctuation": true, "notes": true, "guides": true}]' > stores.json

"$PROGRAM" book.xml stores.json out > report
printf 'store\tcount\tlimit\na\t2\t7\n' | diff - report
printf '<book><p>一。</p>\n</book>\n' | diff - out/a.xml

# A link in the output folder can't turn a sample on the book.
cp book.xml original
ln -sf ../book.xml out/a.xml
if "$PROGRAM" book.xml stores.json out; then exit 1; fi
cmp book.xml original

# Samples are drafted while a long book is checked. If it's bad, no draft or new folder is left.
{ echo '<book>'; yes '<p>一。</p>' | head -n 2000000; echo '</bok>'; } > bad.xml
mkdir empty
for out in empty empty/new empty/new/deeper; do
  "$PROGRAM" bad.xml stores.json "$out" 2>&1 | grep -q 'bad.xml:2000002:1: '
  test -z "$(ls -A empty)"
done

# A long book may come through a pipe.
mkfifo pipe
sed 's/bok/book/' bad.xml > pipe &
"$PROGRAM" pipe stores.json piped > report
printf 'store\tcount\tlimit\na\t6\t7\n' | diff - report

"$PROGRAM" --help | grep -q 'BOOK STORES OUT'
