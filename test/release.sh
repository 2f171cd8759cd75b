#!/bin/sh
# Releases a caller from a project of its own. That proves the package's claims again, as a
# dependency's, and some that pass here have failed there.
set -e
package=$PWD
project=$(mktemp -d)
trap 'rm -rf "$project"' EXIT
cd "$project"
stet new . tool empty
stet add "$package" local/morph

awk '/^```stet/ { is_code = 1; next } is_code && /^```/ { exit } is_code' "$package/README.md" > src/main.stet
stet release
test "$(out/main)" = "#######......
#######......
#######......"
