#!/bin/sh
# A program that has claims of its own is released, whatever it measures. Run this from the
# project's top.

. test/helpers/projects.sh
. test/helpers/every_use.sh

expect_released_with_claims "$every_sort"
