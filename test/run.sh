#!/bin/sh
# Tests the output and exit codes of the built program, $PROGRAM. It runs in an empty folder.
set -eu

# Runs a command, saves what it prints in the files out and err, and checks its exit code.
expect_exit() {
  expected_code=$1
  shift
  code=0
  "$@" > out 2> err || code=$?
  if [ "$code" != "$expected_code" ]; then
    echo "$*: expected exit code $expected_code, but got $code: $(cat err)"
    exit 1
  fi
}

expect_text() {
  grep -qF -- "$2" "$1" || { echo "expected '$2' in $1, but got: $(cat "$1")"; exit 1; }
}

cat > streets.csv <<'END'
segment,street,from_node,to_node,length_ft,left_from,left_to,right_from,right_to
E1,Elm St,1,2,500,198,100,199,101
END
echo 'Elm Street, odd side, 101 to 149, second Tuesdays' > list.txt
cat > expected <<'END'
segment,street,side,parity,from_ft,to_ft,status,schedule,lines
E1,Elm St,left,even,0,500,unscheduled,,
E1,Elm St,right,odd,0,250,unscheduled,,
E1,Elm St,right,odd,250,500,scheduled,second Tuesdays,1
END

expect_exit 0 "$PROGRAM" streets.csv list.txt
diff expected out
expect_text err 'Unswept gaps (2)'

expect_exit 0 "$PROGRAM" streets.csv list.txt --out curbs.csv
diff expected curbs.csv

echo 'Elm Street, odd side, uphill, Mondays' | expect_exit 1 "$PROGRAM" streets.csv /dev/stdin
expect_text err 'Other lines not assigned (1)'

# A report that can't be written is lost output too.
if [ -w /dev/full ]; then
  expect_exit 3 sh -c '"$PROGRAM" streets.csv list.txt 2> /dev/full'
  diff expected out
fi

expect_exit 2 "$PROGRAM" missing list.txt
expect_text err 'no such file or folder'

expect_exit 0 "$PROGRAM" --help
expect_text out usage
