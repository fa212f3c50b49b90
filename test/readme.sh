#!/bin/sh
# Adds the package to a new program as README.md says to, and runs the example there. Some of the
# rules for a package apply only once it has been added.
set -eu
package=$PWD
program=$(mktemp -d)
trap 'rm -rf "$program"' EXIT
cd "$program"

stet new . tool empty
stet add "$package" bank/txfs
grep -o 'may use [A-Za-z, ]*' "$package/README.md" | sed 's/^/  /' >> package.stet
awk '/^```$/ { exit } is_code { print } /^```stet$/ { is_code = 1 }' "$package/README.md" > src/main.stet
stet check
test "$(stet run src/main.stet)" = "published version 2"
