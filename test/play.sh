#!/bin/sh
# Starts the built server, opens its first screen in Chromium, and saves a picture in tmp/frames.png.
# It fails on a 500, or if the page is blank, or logs or throws an error.
# It also fails if Chromium doesn't start, so that a mistake in scripts/chromium.sh can't skip it.
cd "$(dirname "$0")/.." || exit
export REAL_CHROME="${CHROME:-$CHROME_PATH}" CHROME="$PWD/scripts/chromium.sh"
exec node "$STET_ROOT/web/browser/screenshots.mjs" "$PROGRAM" tmp/frames.png
