#!/bin/bash
# Signs in, sends the requests on standard input, and prints the replies.
# Unless the input is a terminal, it stops at the first ERR, and exits with 1.
# Usage: TEACHER_TOKEN=… client.sh HOST PORT
set -e
exec 3<> "/dev/tcp/$1/$2"

# Sends a request, prints the whole of its reply, and sets status to OK or ERR.
ask() {
  printf '%s\n' "$1" >&3
  read -r status detail <&3
  printf '%s %s\n' "$status" "$detail"
  [ "$status" = OK ] || return 0
  for ((left = detail; left > 0; left--)); do
    IFS= read -r line <&3
    printf '%s\n' "$line"
  done
}

signed_in=$(ask "AUTH $TEACHER_TOKEN")
[ "$signed_in" = "OK 0" ] || { echo "$signed_in" >&2; exit 1; }

# This reads bytes. In a UTF-8 locale, bash would join a line that ends in a bad byte to the next.
line_number=0
while LC_ALL=C IFS= read -r request || [ -n "$request" ]; do
  line_number=$((line_number + 1))
  [[ $request =~ [^[:space:]] ]] || continue
  ask "$request"
  if [ "$status" != OK ] && [ ! -t 0 ]; then
    echo "stopped at line $line_number" >&2
    exit 1
  fi
done
