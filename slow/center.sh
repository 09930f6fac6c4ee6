#!/bin/sh
# Checks $PROGRAM's complete search with an answer in the very center, against test/complete.stet's.
set -eu

stet run "$(dirname "$0")/../test/complete.stet" -- center
