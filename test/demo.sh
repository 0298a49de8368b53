#!/bin/sh
# Builds the demo, and checks that it prints what README.md shows.
set -e

mkdir -p tmp
stet build demo/main.stet -o tmp/demo
tmp/demo > tmp/demo.txt
sed -n '/^## Demo$/,/^## /p' README.md | sed -n '/^```text$/,/^```$/p' |
  grep -v '^```' | diff - tmp/demo.txt
