#!/bin/sh
# The demo's "today" is the user's. These zones are 26 hours apart, so they never share a date.
set -eu
stet build demo/main.stet --dev -o tmp/zone_demo
east=$(TZ=EAST-14 tmp/zone_demo today)
west=$(TZ=WEST+12 tmp/zone_demo today)
if [ "$east" = "$west" ]; then
  echo "both zones got: $east"
  exit 1
fi
