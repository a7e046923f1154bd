# The checks that the scripts share. Each script starts in an empty folder, with the built program's
# path in $PROGRAM.

# expect_exit CODE COMMAND...: runs the command, saves what it prints in the files out and err, and
# checks its exit code.
expect_exit() {
  expected_code=$1
  shift
  code=0
  "$@" > out 2> err || code=$?
  if [ "$code" != "$expected_code" ]; then
    printf '%.300s: expected exit code %s, but got %s:\n' "$*" "$expected_code" "$code"
    tail -c 1000 out err
    exit 1
  fi
}

# expect_text FILE TEXT: checks that the text is somewhere in the file.
expect_text() {
  grep -qF -- "$2" "$1" || { echo "expected '$2' in $1, but got: $(cat "$1")"; exit 1; }
}
