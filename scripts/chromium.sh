#!/bin/sh
# Starts Chromium for test/play.sh, with its network service inside its main process.
#
# That test ends by killing the main process and removing its profile. A network service in a
# process of its own outlives the kill, and saves a file in the profile while that's being removed,
# which fails the test with ENOTEMPTY.
for name in "$REAL_CHROME" chromium chromium-browser google-chrome; do
  if command -v "$name" >/dev/null; then
    exec "$name" --enable-features=NetworkServiceInProcess2 "$@"
  fi
done

echo "Chromium isn't on the PATH. Set CHROME to where it is." >&2
exit 127
