#!/bin/sh
# Runs README.md's first program, and expects the output that's shown under it.
set -eu

first_block() {
  awk -v fence='```'"$1" '$0 == fence { on = 1; next } on && $0 == "```" { exit } on' README.md
}

mkdir -p tmp/readme
trap 'rm -r tmp/readme' EXIT
first_block stet | sed 's|^import team/|import |' > tmp/readme/main.stet
first_block text > tmp/readme/shown.txt
stet run tmp/readme/main.stet > tmp/readme/printed.txt
diff tmp/readme/shown.txt tmp/readme/printed.txt
