#!/bin/sh
# A script in Stet is run unoptimized, and this search would then take a hundred times as long.
set -e
stet build "$(dirname "$0")/../slow/parking.stet" -o parking
./parking
