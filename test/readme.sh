#!/bin/sh
# Runs README.md's example, which has to print the lists in its comments.
set -e
mkdir -p tmp
sed -n '/^```stet$/,/^```$/p' README.md | grep -v '^```' | sed 's|local/gridfs|gridfs|' > tmp/readme.stet
sed -n 's|.*Console.print.*// ||p' tmp/readme.stet > tmp/readme.expected
stet build tmp/readme.stet -o tmp/readme
tmp/readme | diff tmp/readme.expected -
