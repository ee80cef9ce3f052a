#!/bin/sh
# Releases a user's program that has a claim of its own. Run it from the package's folder.
exec test/release.sh --with-claim
