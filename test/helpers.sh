# What the scripts in this folder share. This has no #! line, so it isn't run as a test itself.

# The seconds that each `run` may take, or 0 for no limit.
time_limit=0

# run STORE CODE AWK
# Runs the script that the awk program prints, with the answers going to the file `out`, and checks
# the exit code.
run() {
  code=0
  awk "BEGIN { $3 }" | timeout "$time_limit" "$PROGRAM" run "$1" > out || code=$?
  [ "$code" != 124 ] || { echo "$1: took more than $time_limit seconds"; exit 1; }
  [ "$code" = "$2" ] || { echo "$1: expected exit code $2, but got $code"; exit 1; }
}
