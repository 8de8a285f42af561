#!/bin/sh
# Counts a store of 20,000 shelves, which takes minutes. It needs the built server in PROGRAM, an
# empty database in DATABASE_URL, and a PORT that's free, as is the next one.
set -e
exec "$(dirname "$0")/../test/night.py" "${1:-200}" "${2:-100}"
