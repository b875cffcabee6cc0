# What the scripts on large sheets share. It has no #! line, so it isn't run as a test.

# Writes the file `limits`. Every system fails below $1 percent, and is advised to have 100. An axle
# is light below $2 percent, $3 is the lockup rule, and a block weighs $4 kg if that's given.
write_limits() {
  strength="{\"fail_below\":$1,\"advise_below\":100}"
  ceiling='{"advise_above":25,"fail_above":30}'
  system="{\"truck\":$strength,\"trailer\":$strength,\"imbalance\":$ceiling,\"least_effort\":5}"
  cat > limits <<END
{"main":$system,"backup":$system,"parking":$system,"light_below":$2,"grip":70,
 "lockup":$3,"balance_from_newtons":0,"drag":$ceiling${4:+,\"block_kg\":$4}}
END
}
