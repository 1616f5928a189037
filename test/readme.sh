#!/bin/sh
# Runs README.md's example in a new project, as a user would, and checks what it's said to print.
set -e

package=$(pwd)
work=$(mktemp -d)
trap 'rm -rf "$work"' EXIT

block() { sed -n "/^\`\`\`$1\$/,/^\`\`\`\$/p" "$package/README.md" | sed '1d;$d'; }

stet new "$work/user" tool empty
cd "$work/user"
stet add "$package" local/labelplacer
block stet > src/main.stet
stet run src/main.stet > "$work/printed"
block text | diff - "$work/printed"
