#!/bin/sh
# Adds the package to a new program as README.md says to, and runs the page's code there. It has to
# print what the page shows, apart from the last two lines, which depend on the draw.
set -eu
package=$PWD
work=$(mktemp -d)
trap 'rm -rf "$work"' EXIT

blocks() { sed -n "/^\`\`\`$1\$/,/^\`\`\`\$/p" "$package/README.md" | sed 's/^```.*//'; }

cd "$work"
mkdir src
cp "$package/package.stet" .
blocks stet > src/main.stet
stet add "$package" civic/sortition
stet run src/main.stet > printed
blocks text | sed '/^$/d' > shown

undrawn() { sed -E 's/^(Drawn|Now): .+/\1:/' "$1"; }
undrawn shown > expected
undrawn printed | diff expected -
