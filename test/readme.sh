#!/bin/sh
# Sets up a new program as README.md says to, and checks that each example there prints what's
# shown. Some of the rules for a package apply only once it has been added.
set -eu
package=$PWD
readme=$package/README.md
program=$(mktemp -d)
trap 'rm -rf "$program"' EXIT

# Prints the README's code block that has this language and this number among those, from 1.
block() {
  awk -v fence='```'"$1" -v wanted="$2" '
    /^```$/ { is_wanted = 0 }
    is_wanted { print }
    $0 == fence { is_wanted = ++seen == wanted }
  ' "$readme"
}

stet run demo/main.stet | grep 'refused'

cd "$program"
eval "$(block sh 1 | sed 's/PATH_TO_THIS_FOLDER/"$package"/')"

count=$(grep -c '^```stet$' "$readme")
for number in $(seq "$count"); do
  block stet "$number" > src/main.stet
  block text "$number" > expected.txt
  stet check
  stet run src/main.stet > printed.txt
  diff expected.txt printed.txt
done
