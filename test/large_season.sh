#!/bin/sh
# Fills, revises and closes a large season through the built server, and checks its results and its
# record against a plain model.
exec python3 "$(dirname "$0")/support/large_season.py" "$PROGRAM"
