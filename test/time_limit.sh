# The one way that the scripts limit time. They read this file with `.`, and it isn't run by itself.

# Runs a command, and kills it after $1 seconds of processor time. The scripts run side by side, so
# it may take twice that by the clock.
within_seconds() (
  seconds=$1
  shift
  ulimit -t $seconds
  exec timeout $((2 * seconds)) "$@"
)
