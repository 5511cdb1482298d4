#!/bin/sh
# Runs the example in README.md, which has to print what README.md shows.
set -e
mkdir -p tmp
first_block() { awk -v fence="\`\`\`$1" 'on && /^```/ { exit } on; $0 == fence { on = 1 }' README.md; }

# Inside the package, it's imported without the scope that a user gives it.
first_block stet | sed 's,local/sequitur,sequitur,' > tmp/readme.stet
stet build tmp/readme.stet -o tmp/readme
tmp/readme > tmp/readme.txt
first_block text | diff - tmp/readme.txt
rm tmp/readme.stet
