#!/bin/sh
# Runs the built program, $PROGRAM, on the README's example, with the Python that ships beside it.
set -eu
manuscript=$(dirname "$0")/../examples/lighthouse.fodt

"$PROGRAM" "$manuscript" --words 120 --out site --edits accept --reject "Ed Marsh" > review
grep -qF 'Published 94 of the 120 words allowed, in 2 chapters.' review
grep -qF 'It stops at the end of a scene: [Ida stood with the matches in her hand.]' review
grep -qF '<em>Marguerite</em> put Ida ashore at dusk, with one trunk and a stubborn goat.</p>' site/chapter-1.html
grep -qF 'She counted the cans twice.' site/chapter-1.html
test "$(cat site/* | grep -cE 'recalcitrant|finds the body|Harbor|Morning')" = 0

"$PROGRAM" "$manuscript" --words 50 --out site --edits accept --review review
grep -qF 'recalcitrant' site/chapter-1.html
test "$(ls -A site | tr '\n' ' ')" = 'chapter-1.html index.html '

# The private list can't get among new pages by a link, but can go in a new folder above them.
ln -s web www
for list in www/pages/list.txt www; do
  status=0
  "$PROGRAM" "$manuscript" --words 50 --out web/pages --edits accept --review "$list" 2> errors || status=$?
  test "$status" = 1
  grep -qF 'a link that leads nowhere yet' errors
  test ! -e web
done

"$PROGRAM" "$manuscript" --words 50 --out web/pages --edits accept --review web/list.txt
grep -qF 'Harbor' web/list.txt
