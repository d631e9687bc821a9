#!/bin/sh
# Follows README.md as test/hosts.sh does, but with none of this machine's cached proofs or tests.
# It runs the slowest of the C tests too. That takes over a minute, so the gate doesn't run it. Run it
# in the package's folder.
export SLOW_TESTS=1
exec test/hosts.sh --fresh
