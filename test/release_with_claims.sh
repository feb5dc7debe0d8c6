#!/bin/sh
# A program that has claims of its own is released too. slow/ tries this on every sort of output.

. test/helpers/projects.sh
. test/helpers/every_use.sh

expect_released_with_claims "$(printf '%s\n' "$every_sort" | head -n 1)"
