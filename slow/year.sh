#!/bin/sh
# A national panel over the longest period: 1,500 homes for 366 days, with 52,704 programs.
# Run it in an empty folder, with the built server's path in PROGRAM and a free port in PORT.
set -e
HOMES=1500 DAYS=366 exec "$(dirname "$0")/../test/full_size.py"
