#!/bin/sh
# The largest report again, with 2,000 different cases and packs under its 2,000 pallets. That takes
# longer to file than a change usually gets.
#
# It takes about a minute. Run it in an empty folder, with the server in PROGRAM and a free port in
# PORT.
INNER=2000 exec python3 "$(dirname "$0")/../test/largest_report.py"
