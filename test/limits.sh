#!/bin/sh
# Checks the limits on time and memory. They're limits on the program that people play, so this
# builds that, in place of the development build that it's given, which is several times slower.
set -e
project=$(cd "$(dirname "$0")/.." && pwd)
export PROGRAM="$PWD/optimized"

cd "$project"
stet build -o "$PROGRAM"

# These take turns, so that neither slows the other.
limits/starting.py
stet run limits/responding.stet
