# Scripts read this file in. With no #! at its top, it isn't run as a test itself.

# expect CODE OUTPUT MESSAGE ARGUMENT... passes the arguments to the script's own function `run`,
# which has to end with CODE. OUTPUT is a printf format for all that it prints, and MESSAGE is part
# of its standard error, or '' if there's none.
expect() {
  expected_code=$1 message=$3
  printf "$2" > expected
  shift 3
  code=0
  run "$@" > out 2> err || code=$?
  if [ "$code" = "$expected_code" ] && cmp -s expected out; then
    if [ -z "$message" ] && [ ! -s err ]; then return; fi
    if [ -n "$message" ] && grep -qF -- "$message" err; then return; fi
  fi
  echo "$*: exited with $code, and printed: $(cat out err)"
  exit 1
}
