#!/bin/sh
# Chromium for test/play.sh, with its network service in the main process. The screenshot tool kills that
# process and removes the profile at once, which fails if a separate service is still saving its state there.
exec chromium --enable-features=NetworkServiceInProcess2 "$@"
