#!/bin/sh
# Tests the built program, $PROGRAM, on real files. It runs in an empty folder.
set -eu

echo '<book><p>一。「二。三。」</p></book>' > book.xml
echo '[{"name": "a", "limit": 7, "punctuation": true, "notes": true, "guides": true}]' > stores.json

"$PROGRAM" book.xml stores.json out > report
printf 'store\tcount\tlimit\na\t2\t7\n' | diff - report
printf '<book><p>一。</p>\n</book>\n' | diff - out/a.xml

# A link in the output folder can't turn a sample on the book.
cp book.xml original
ln -sf ../book.xml out/a.xml
if "$PROGRAM" book.xml stores.json out; then exit 1; fi
cmp book.xml original

"$PROGRAM" --help | grep -q 'BOOK STORES OUT'
