#!/bin/sh
# A high-contrast theme drops shadows, so a ring that's drawn with one would vanish there.
cd "$(dirname "$0")/../site" || exit 1

if grep -rnE --include='*.css' 'box-shadow:[^;}]*\b0 0 0 [0-9.]' style.css src; then
  echo "Draw these rings with a border or an outline."
  exit 1
fi
