#!/bin/sh
# A program with no claims has nothing to prove, whatever it measures and whatever it calls.

. test/helpers/projects.sh
. test/helpers/every_use.sh

# Every user's release would prove the claims that such a guard rests on, and might not manage to.
run stet check
! grep -q 'needs\? claims' "$projects/log" || fail "no guard should need the package's claims"

new_project any_type <<END
$(every_use '' "$every_sort")
END
run stet prove
! grep -q '^Proved' "$projects/log" || fail "it shouldn't have to prove the package's claims"
expect_released
expect_output "measuring"
