# Helpers for the shell scripts beside this file.

# Writes a file with a line for each further argument, and makes the folders that it's in.
write() {
  mkdir -p "$(dirname "$1")"
  written_file=$1
  shift
  printf '%s\n' "$@" > "$written_file"
}

# Runs a command, saves what it prints in the files out and err, and checks its exit code.
expect_exit() {
  expected_code=$1
  shift
  code=0
  "$@" > out 2> err || code=$?
  if [ "$code" != "$expected_code" ]; then
    echo "$*: expected exit code $expected_code, but got $code: $(cat err)"
    exit 1
  fi
}

# The same, for the built program with these arguments.
run() {
  expected_code=$1
  shift
  expect_exit "$expected_code" "$PROGRAM" "$@"
}

# export_level CODE TEXT [LINE] exports the folder game to a new demo, and checks the exit code. The
# plan starts at the file that $level names, which gets this text. It forbids w3, and LINE is its
# third line.
export_level() {
  rm -rf demo
  write "game/$level" "$2"
  write plan "start $level" 'forbid w3' "${3-}"
  run "$1" export plan game demo
}

expect_text() {
  grep -qF -- "$2" "$1" || { echo "expected '$2' in $1, but got: $(cat "$1")"; exit 1; }
}
