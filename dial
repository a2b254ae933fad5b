#!/usr/bin/env bash
# ./dial HOST PORT sends the lines that you type to the desk, and shows its replies, as nc would.
exec 3<>"/dev/tcp/$1/$2" || exit
cat <&0 >&3 &
trap 'kill $! 2>/dev/null' EXIT
cat <&3
