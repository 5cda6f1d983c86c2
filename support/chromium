#!/bin/sh
# Starts REAL_CHROME for test/play.sh, with its network service in the browser's own process.
# As a separate process, the service outlives the killed browser and saves a file in the profile,
# just as screenshots.mjs is deleting it, which fails with ENOTEMPTY.
exec "$REAL_CHROME" --enable-features=NetworkServiceInProcess2 "$@"
