#!/bin/sh
# Builds README.md's first example, and checks that it prints what README.md shows.
set -e

# Prints the example's block of this kind.
block() {
  sed -n '/^## From records to advice and bills$/,/^## /p' README.md |
    sed -n "/^\`\`\`$1\$/,/^\`\`\`\$/p" | grep -v '^```'
}

mkdir -p tmp/readme_example
trap 'rm -r tmp/readme_example' EXIT

# Inside its own project, the package is imported without a scope.
block stet | sed 's|^import carrier/planfit|import planfit|' > tmp/readme_example/main.stet
stet build tmp/readme_example/main.stet --dev -o tmp/readme_example/main
tmp/readme_example/main > tmp/readme_example/printed.txt
block text | diff - tmp/readme_example/printed.txt
