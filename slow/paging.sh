#!/bin/sh
# Pages through a year of readings, one every 10 seconds. Like a script in test/, it needs PROGRAM,
# PORT, URL, and an empty database in DATABASE_URL.
exec python3 "$(dirname "$0")/../test/paging.py" 365
