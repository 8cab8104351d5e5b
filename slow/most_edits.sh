#!/bin/sh
# The largest book again, with as many edits as a book may have. That takes about a minute.
# It needs PROGRAM, PORT, URL and an empty database in DATABASE_URL, as the scripts in test/ do.
set -e
EDITS=2000 exec "$(dirname "$0")/../test/largest.py"
