# What the scripts share. This has no #! line, so it isn't run as a test.

# Waits up to 30 seconds for the running game to print the given text.
wait_for() {
  for _ in $(seq 300); do
    if grep -q "$1" shown; then return; fi
    sleep 0.1
  done
  return 1
}

# Starts a game on the given file, and waits for its opening screen. The game's process is $game.
# It reads from the pipe `keys`, and prints to the files `shown` and `complaints`.
start() {
  rm -f keys
  mkfifo keys
  : > shown
  "$PROGRAM" --save "$1" < keys > shown 2> complaints &
  game=$!
  exec 3> keys
  wait_for '== Cliff'
}

type_line() {
  echo "$1" >&3
}

# Ends the game's input, and passes if its exit code is the given one.
ends_with() {
  exec 3>&-
  status=0
  wait "$game" || status=$?
  test "$status" = "$1"
}
