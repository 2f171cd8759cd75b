#!/bin/sh
# Releases a caller from a project of its own. That proves the package's claims again, as a
# dependency's, and some that pass here have failed there.
set -e
package=$PWD
project=$(mktemp -d)
trap 'rm -rf "$project"' EXIT
cd "$project"
stet new . tool empty
stet add "$package" local/morph

awk '/^```stet/ { is_code = 1; next } is_code && /^```/ { exit } is_code' "$package/README.md" > src/main.stet
stet release
test "$(out/main)" = "#######......
#######......
#######......"

# A release only proves what its program reaches, so this one has to make every call.
for call in $(cd "$package" && sed -n -e 's/^pub fn \([a-z_]*\)(.*/\1/p' morph.stet &&
    sed -n -E 's/^pub fn (Mask|Brush|Plan)\.([a-z_]*)\(.*/\2/p' src/*.stet); do
  grep -q "\.$call(" "$package/checks/caller.stet" || { echo "checks/caller.stet lacks $call"; exit 1; }
done

sed 's|^import morph|import local/morph|' "$package/checks/caller.stet" > src/main.stet
stet release
out/main > /dev/null
