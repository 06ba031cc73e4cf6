#!/bin/bash
# Signs in, sends the requests on standard input, and prints the replies.
# It exits with 1 if it loses the server, or at the first ERR unless the input is a terminal.
# Usage: TEACHER_TOKEN=… client.sh HOST PORT
set -e
trap '' PIPE  # Otherwise, writing to a closed connection would end this without a word.
exec 3<> "/dev/tcp/$1/$2"
line_number=0

stop() {
  printf '%s\n' "$1" >&2
  exit 1
}

stop_for_lost_server() {
  ((line_number > 0)) || stop "lost the server while signing in"
  stop "lost the server at line $line_number, which may or may not have been carried out"
}

# Sends a request, prints the whole of its reply, and sets status to OK or ERR.
ask() {
  # There may be a reply even if this fails, as there is to a line that's too long.
  printf '%s\n' "$1" >&3 2> /dev/null || true
  read -r status detail <&3 2> /dev/null || stop_for_lost_server
  printf '%s %s\n' "$status" "$detail"
  [ "$status" = OK ] || return 0
  for ((left = detail; left > 0; left--)); do
    IFS= read -r line <&3 2> /dev/null || stop_for_lost_server
    printf '%s\n' "$line"
  done
}

signed_in=$(ask "AUTH $TEACHER_TOKEN")
[ "$signed_in" = "OK 0" ] || stop "$signed_in"

# This reads bytes. In a UTF-8 locale, bash would join a line that ends in a bad byte to the next.
while LC_ALL=C IFS= read -r request || [ -n "$request" ]; do
  line_number=$((line_number + 1))
  [[ $request =~ [^[:space:]] ]] || continue
  ask "$request"
  [ "$status" = OK ] || [ -t 0 ] || stop "stopped at line $line_number"
done
