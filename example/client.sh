#!/bin/bash
# Signs in, sends the requests on standard input, and prints the replies.
# Usage: TEACHER_TOKEN=… client.sh HOST PORT
set -e
exec 3<> "/dev/tcp/$1/$2"

# Sends a request, and prints the whole of its reply.
ask() {
  printf '%s\n' "$1" >&3
  read -r status detail <&3
  printf '%s %s\n' "$status" "$detail"
  [ "$status" = OK ] || return 0
  for ((left = detail; left > 0; left--)); do
    IFS= read -r line <&3
    printf '%s\n' "$line"
  done
}

signed_in=$(ask "AUTH $TEACHER_TOKEN")
[ "$signed_in" = "OK 0" ] || { echo "$signed_in" >&2; exit 1; }
while IFS= read -r request || [ -n "$request" ]; do
  if [[ $request =~ [^[:space:]] ]]; then ask "$request"; fi
done
