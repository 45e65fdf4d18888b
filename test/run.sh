#!/bin/sh
# Tests the output and exit codes of the built program, $PROGRAM. It runs in an empty folder.
set -eu

# Runs a command, saves what it prints in the files out and err, and checks its exit code.
expect_exit() {
  expected_code=$1
  shift
  code=0
  "$@" > out 2> err || code=$?
  if [ "$code" != "$expected_code" ]; then
    echo "$*: expected exit code $expected_code, but got $code: $(cat err)"
    exit 1
  fi
}

expect_text() {
  grep -qF -- "$2" "$1" || { echo "expected '$2' in $1, but got: $(cat "$1")"; exit 1; }
}

limits='{"min": -170000, "max": 170000, "margin": 5000}'
cat > arm.json <<END
{"j1": $limits, "j2": $limits, "j3": $limits, "j4": $limits, "j5": $limits, "j6": $limits,
 "flip_band": 3000}
END
cat > a.csv <<END
time,j1,j2,j3,j4,j5,j6,program,line
0,0,0,0,160000,10000,0,weld_door,10
4000,3000,0,0,175000,10000,0,weld_door,11
END
cat > expected <<END
log,time,joint,kind,side,direction,margin,program,line,j1,j2,j3,j4,j5,j6
a.csv,2666+2/3,4,limit,upper,enter,0,weld_door,10,2000,0,0,170000,10000,0
END
echo 'kind = "limit" and joint in (4, 6) and program starts_with "weld"' > wrists
echo 'speed > 3' > fast

expect_exit 0 "$PROGRAM" --arm arm.json --filters wrists a.csv
diff expected out

cat a.csv | expect_exit 0 "$PROGRAM" --arm arm.json --filters wrists -
expect_text out '-,2666+2/3,4,limit'

expect_exit 1 "$PROGRAM" --arm arm.json --filters fast a.csv
expect_text err 'lacks the field "speed"'

expect_exit 2 "$PROGRAM" --arm arm.json --filters wrists missing
expect_text err 'no such file or folder'

# A row may have up to 1 MiB, of which 29 bytes here are outside the program's name.
long_row() { cat a.csv; printf '9000,0,0,0,175000,10000,0,'; head -c "$1" /dev/zero | tr '\0' x; echo ,1; }
long_row $((1048576 - 29)) > long.csv
expect_exit 0 "$PROGRAM" --arm arm.json --filters wrists long.csv
long_row $((1048576 - 28)) > long.csv
expect_exit 2 "$PROGRAM" --arm arm.json --filters wrists long.csv
expect_text err 'long.csv:4: a row is too long'

# A longer one is refused without waiting for its end, so it never has to fit in memory.
{ cat a.csv; head -c 20000000 /dev/zero && touch read_to_end; } |
  expect_exit 2 "$PROGRAM" --arm arm.json --filters wrists -
expect_text err '-:4: a row is too long'
[ ! -e read_to_end ] || { echo "a line of 20 MB was read to its end"; exit 1; }

# A stay is printed once it's final, while the rest of its log is still to come.
rm out
{
  cat a.csv; echo 8000,0,0,0,0,10000,0,park,1
  for _ in $(seq 300); do grep -qs limit out && touch seen_early && break; sleep 0.1; done
} | expect_exit 0 "$PROGRAM" --stays --arm arm.json --filters wrists -
expect_text out '-,4000,4,limit,upper,-5000,weld_door,11,2666+2/3,4114+2/7,1448,1,none,'
[ -e seen_early ] || { echo "a final stay wasn't printed until its log ended"; exit 1; }

expect_exit 0 "$PROGRAM" --help
expect_text out usage
