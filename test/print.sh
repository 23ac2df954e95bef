#!/bin/sh
# Prints both sheets from a real browser, with its own margins, on its default paper, US Letter.
set -eu

if ! command -v chromium > /dev/null; then
  echo "Chromium isn't installed" > "$SKIP_FILE"
  exit 0
fi

"$PROGRAM" --size small --seed 3 --save .
"$PROGRAM" --size small --seed 105929 --calm --save .  # Its key has an extra note.
for sheet in small-3 small-3-key small-calm-105929-key; do
  chromium --headless --no-sandbox --user-data-dir=profile --print-to-pdf="$sheet.pdf" \
    "$sheet.svg" > browser.log 2>&1
  pages=$(grep -ac '^/MediaBox \[0 0 612 792\]' "$sheet.pdf")
  echo "$sheet: $pages pages"
  [ "$pages" = 1 ]
done
