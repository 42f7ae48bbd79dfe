#!/bin/sh
# Runs each example in README.md, and compares what it prints.
set -eu

mkdir -p tmp
trap 'rm -f tmp/readme_example.stet' EXIT

# Takes the example's position, counted from 1, and then the lines that it should print.
expect_example() {
  awk -v wanted="$1" '/^```/ { inside = /stet/ && ++seen == wanted; next } inside' README.md |
    sed 's|^import me/forms|import forms|' > tmp/readme_example.stet
  shift
  printed=$(stet run tmp/readme_example.stet)
  if [ "$printed" != "$(printf '%s\n' "$@")" ]; then
    echo "expected: $*"
    echo "printed: $printed"
    exit 1
  fi
}

expect_example 1 "welcome, ann"
expect_example 2 true "sold out" true
expect_example 3 false true false Oslo
expect_example 4 true false Oslo
expect_example 5 false true 5555 false
