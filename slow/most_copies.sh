#!/bin/sh
# Twenty versions that each have over 11,000 lines, which is too many to load at once.
# Like the scripts in test/, it needs PROGRAM, PORT and an empty database in DATABASE_URL.
set -e
exec "$(dirname "$0")/../test/most_copies.py" 20
