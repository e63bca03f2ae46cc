#!/bin/sh
# Adds the package to a new project, as a user would, and runs README.md's examples there. An import
# that only works inside this project passes every other check.
set -eu

package=$PWD
work=$(mktemp -d)
trap 'rm -rf "$work"' EXIT

stet new "$work/app" tool empty
cd "$work/app"
stet add "$package" app/ondemand

# Takes an example's number, and the lines that it should print, joined by commas.
expect_example() {
  awk -v wanted="$1" '
    /^```/ { is_inside = $0 == "```stet" && ++seen == wanted; next }
    is_inside
  ' "$package/README.md" > src/main.stet
  printed=$(stet run src/main.stet | paste -sd, -)
  [ "$printed" = "$2" ] || { echo "example $1 printed: $printed"; exit 1; }
}

expect_example 1 "start cache,start db,start web,stop web,start upgrade,stop cache"
expect_example 2 "start db,start web,stop web,start db,start web,stop web"
expect_example 3 "start cache,start queue,start worker,stop web,stop cache"
