# What the scripts share. It has no #! line, so it isn't run as a test itself.

# Runs a command, saves its standard error in the file err, and checks its exit code.
expect_exit() {
  expected_code=$1
  shift
  code=0
  "$@" 2> err || code=$?
  if [ "$code" != "$expected_code" ]; then
    echo "$*: expected exit code $expected_code, but got $code: $(head err)" >&2
    exit 1
  fi
}
