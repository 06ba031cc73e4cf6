#!/bin/bash
# Signs in, sends the requests on standard input, and prints the replies.
# It exits with 1 if it loses the server, or at the first ERR unless the input is a terminal.
# Usage: TEACHER_TOKEN=… client.sh HOST PORT
set -e
trap '' PIPE  # Otherwise, writing to a closed connection would end this without a word.
line_number=0

stop() {
  printf '%s\n' "$1" >&2
  exit 1
}

stop_for_lost_server() {
  ((line_number > 0)) || stop "lost the server while signing in"
  stop "lost the server at line $line_number, which may or may not have been carried out"
}

# Sends a request, prints the whole of its reply, and sets status to OK or ERR.
ask() {
  # There may be a reply even if this fails, as there is to a line that's too long.
  printf '%s\n' "$1" >&3 2> /dev/null || true
  read -r status detail <&3 2> /dev/null || stop_for_lost_server
  printf '%s %s\n' "$status" "$detail"
  [ "$status" = OK ] || return 0
  for ((left = detail; left > 0; left--)); do
    IFS= read -r line <&3 2> /dev/null || stop_for_lost_server
    printf '%s\n' "$line"
  done
}

# Each of these two sets request to the next line, or fails at the input's end. They read bytes. In
# a UTF-8 locale, bash would join a line that ends in a bad byte to the next.
read_piped_line() {
  LC_ALL=C IFS= read -r request || [ -n "$request" ]
}

read_typed_line() {
  local LC_ALL=C IFS= key typed=() in_word=$'[:alnum:]_\x80-\xff'
  while read -r -n 1 -d '' key; do
    case $key in
      $'\n') request="${typed[*]}"; return 0 ;;
      $'\x7f' | $'\b') rub_out 2; erase_character ;;
      $'\cU') rub_out 2; erase_while '?' ;;
      $'\cW') rub_out 2; erase_while "[!$in_word]"; erase_while "[$in_word]" ;;
      $'\cD') rub_out 2; ((${#typed[@]} > 0)) || return 1 ;;
      # A Ctrl-D that was typed before the client started arrives as a last NUL.
      '') ((${#typed[@]} > 0)) || read -t 0 || return 1 ;;
      *) typed+=("$key") ;;
    esac
  done
  stop "lost the terminal at line $((line_number + 1)), which wasn't sent"
}

erase_while() {
  while ends_with "$1"; do erase_character; done
}

erase_character() {
  while ends_with $'[\x80-\xbf]'; do unset 'typed[-1]'; done  # These continue a UTF-8 character.
  ends_with '?' || return 0
  unset 'typed[-1]'
  rub_out 1
}

ends_with() {
  ((${#typed[@]} > 0)) && [[ ${typed[-1]} == $1 ]]
}

# Clears this many columns on the screen. The terminal shows an editing key in two, such as ^U.
rub_out() {
  for ((left = $1; left > 0; left--)); do printf '\b \b'; done >&0 2> /dev/null
}

# A terminal that collects a line itself keeps only this many bytes, so take each key as it comes.
terminal_limit=4095
take_each_key() {
  if read -t 0; then may_be_cut=true; fi  # It has collected one already.
  stty -icanon echoctl min 1 time 0
}

is_at_terminal_limit() {
  local LC_ALL=C
  ((${#request} == terminal_limit))
}

read_line=read_piped_line
may_be_cut=false
if [ -t 0 ]; then
  read_line=read_typed_line
  settings=$(stty -g)
  trap 'stty "$settings"' EXIT
  trap take_each_key CONT  # The shell resets the terminal after Ctrl-Z.
  take_each_key
fi

exec 3<> "/dev/tcp/$1/$2"
signed_in=$(ask "AUTH $TEACHER_TOKEN")
[ "$signed_in" = "OK 0" ] || stop "$signed_in"

while "$read_line"; do
  line_number=$((line_number + 1))
  if "$may_be_cut" && is_at_terminal_limit; then
    echo "line $line_number wasn't sent, since the terminal cut it off" >&2
  elif [[ $request =~ [^[:space:]] ]]; then
    ask "$request"
    [ "$status" = OK ] || [ -t 0 ] || stop "stopped at line $line_number"
  fi
  may_be_cut=false
done
