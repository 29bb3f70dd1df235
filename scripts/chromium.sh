#!/bin/sh
# Starts $REAL_CHROME for test/play.sh, with its network service inside the browser's own process.
# As a process apart, that service outlives the browser for a moment, and saves its state in the profile
# folder just as the folder is being deleted. The delete then fails with ENOTEMPTY, and so does the script.
exec "$REAL_CHROME" --enable-features=NetworkServiceInProcess2 "$@"
