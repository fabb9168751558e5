#!/bin/sh
# Adds the package to a new project as a game would, and runs README.md's example there. It has to
# print what README.md says that it does.
set -e
package=$PWD
game=$(mktemp -d)
trap 'rm -rf "$game"' EXIT
block() { sed -n "/^\`\`\`$1\$/,/^\`\`\`\$/p" "$package/README.md" | sed '1d;$d'; }

cd "$game"
stet new . tool empty
rm -f src/*.tests
block stet > src/main.stet
# This takes a while, and the other scripts are timing things beside it.
nice stet add "$package" games/backpack
stet build --dev -o example
./example > printed
block text | diff - printed
