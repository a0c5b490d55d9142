#!/bin/bash
# Checks that the demo only prints its closing report once every number has been written. It takes
# the built program, since these failures come from the system.
set -u

if [ ! -w /dev/full ]; then
  echo "there's no /dev/full" >"$SKIP_FILE"
  exit 0
fi

folder=$(mktemp -d)
trap 'rm -rf "$folder"' EXIT
stet build demo/main.stet --dev -o "$folder/demo" || exit 1
cd "$folder" || exit 1

# Sorts the numbers from 1 to $count, and keeps the exit status and what the demo said.
demo() {
  ./demo $option "$count" 0 $((2 * count)) <numbers 2>said
  echo $? >status
}

expect() {
  if [ "$(cat status)" != "$2" ] || [ "$(cat said)" != "$3" ]; then
    echo "$1, with $count numbers and '$option': it exited with $(cat status), and said:"
    cat said
    exit 1
  fi
}

lost="The program couldn't write its standard output."
mkfifo pipe

# The short list is all in the output's buffer when the last number is printed, and the long isn't.
for count in 5 100000; do
  seq $count >numbers
  for option in "" --reverse --tight; do
    demo >/dev/full
    expect "a full disk" 101 "$lost"
    demo >&-
    expect "a closed output" 101 "$lost"

    # This pipe has lost its only reader before the demo starts.
    exec 3<>pipe 4>pipe 3<&-
    demo >&4
    expect "a closed pipe" 141 ""
    (trap '' PIPE; demo >&4)
    expect "a closed pipe, with its signal ignored" 141 ""
  done
done

option=
(ulimit -f 8; demo >sorted)
expect "a disk that fills partway" 101 "$lost"

count=5
seq $count >numbers
demo >sorted
expect "a disk with room" 0 "sorted 5 numbers in 32 bytes"
diff numbers sorted
