#!/bin/sh
# As many versions as an original may have, which each hold back all of its ingredients.
# Like the scripts in test/, it needs PROGRAM, PORT and an empty database in DATABASE_URL.
set -e
exec "$(dirname "$0")/../test/most_omissions.py" 1000
