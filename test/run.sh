#!/bin/sh
# Runs the built program, $PROGRAM, with the Python that ships beside it.
set -eu

cat > book.fodt <<'END'
<document xmlns="urn:oasis:names:tc:opendocument:xmlns:office:1.0"><body><text>
<p xmlns="urn:oasis:names:tc:opendocument:xmlns:text:1.0">It began.</p>
</text></body></document>
END
"$PROGRAM" book.fodt --words 9 --out site
grep -q 'It began.' site/chapter-1.html
