#!/bin/sh
# The largest recipe, with as many versions as it may have. This writes a few GB to the database.
# Like the scripts in test/, it needs PROGRAM, PORT and an empty database in DATABASE_URL.
set -e
exec "$(dirname "$0")/../test/largest.py" 1000
