#!/bin/sh
# Half a million reads, and then two million. Run it in an empty folder, with the built server in PROGRAM
# and a free PORT.
set -e
"$(dirname "$0")/../test/large.py" 500
