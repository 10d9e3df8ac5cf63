#!/bin/sh
# Granting a boost mustn't take a pass over those that are open. This takes a second or so.
set -eu

awk 'BEGIN {
  print "date,event,who,units,deadline"
  for (i = 0; i < 1000000; i++) print "2027-01-01,boost,aurora,1,2027-01-31"
}' | timeout 30 "$PROGRAM" example/studio.json - | grep -q '^aurora  *boosted'
