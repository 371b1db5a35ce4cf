#!/bin/sh
# Tests the output and exit codes of the built program, $PROGRAM. It runs in an empty folder.
set -eu

# Runs a command, saves what it prints in the files out and err, and checks its exit code.
expect_exit() {
  expected_code=$1
  shift
  code=0
  "$@" > out 2> err || code=$?
  if [ "$code" != "$expected_code" ]; then
    echo "$*: expected exit code $expected_code, but got $code: $(cat err)"
    exit 1
  fi
}

expect_text() {
  grep -qF -- "$2" "$1" || { echo "expected '$2' in $1, but got: $(cat "$1")"; exit 1; }
}

printf 'time_s,current_a,voltage_v\n0,1,3\n36,1,4\n' > cell.csv
expect_exit 0 "$PROGRAM" steps cell.csv
expect_text out '1,charge,0,36,1,10,35,1,4'

expect_exit 2 "$PROGRAM" steps missing
expect_text err 'no such file or folder'

# A pipe has no size, and mustn't be taken for an empty log.
mkfifo pipe
expect_exit 2 "$PROGRAM" steps pipe
expect_text err "it's a pipe"

# A link may give its target's full path, even by way of the link that the study is named by.
rank() {
  "$PROGRAM" rank "$@" --lower 3 --upper 4 --max-gap 60 --gain-error 0 --offset-error 0
}
mkdir -p study/a
cp cell.csv study/a/1.csv
ln -s study latest
ln -s "$(pwd -P)/study/a/1.csv" study/a/y.csv
ln -s "$(pwd -P)/latest/a/1.csv" study/a/z.csv
expect_exit 0 rank latest
expect_text out 'a/z.csv: is the same file as a/1.csv'

# One that leads out gets just one line. A simulated run doesn't show what the runtime would add.
rm study/a/z.csv
for link in a/z.csv z; do
  for target in ../../cell.csv ../gone "$(pwd -P)/backup/study/a/1.csv"; do
    ln -s "$target" "study/$link"
    expect_exit 2 rank study
    echo "cycleff: $link: is a link that leads out of its folder" | diff - err
    rm "study/$link"
  done
done

# Once it's excluded, it isn't followed, so the runtime has nothing to add.
ln -s ../../cell.csv study/a/z.csv
expect_exit 0 rank study --exclude a/z.csv --exclude a/1.csv
diff /dev/null err
expect_text out 'a/1.csv: was excluded'
expect_text out 'a/y.csv: is the same file as a/1.csv'
expect_text out 'a/z.csv: was excluded'

expect_exit 0 "$PROGRAM" --help
expect_text out usage
