#!/bin/sh
# Adds the package to a new program as README.md says to, and releases that program. A release asks
# things of a package that neither its own checks nor `stet run` do.
set -eu

package=$PWD
work=$(mktemp -d)
trap 'rm -rf "$work"' EXIT

# Prints README.md's code block in a language.
readme_block() { sed -n "/^\`\`\`$1\$/,/^\`\`\`\$/p" "$package/README.md" | sed '1d;$d'; }

stet new "$work/app" tool empty
cd "$work/app"
stet add "$package" scope/journeys

echo "README.md's example"
readme_block stet > src/main.stet
stet release
out/main > "$work/printed"
readme_block text | diff - "$work/printed"
