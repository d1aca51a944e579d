#!/bin/sh
# Releases a separate project that uses the package.
set -eu
. test/support/caller.sh

program 'kernel.exit(task)' | release "a task that exits"
