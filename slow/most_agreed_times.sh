#!/bin/bash
# Agrees a time for every pair of 64 movements, and reads them back after a restart. The gate doesn't
# run it, since it takes about a minute. Run it from the project's top.
set -euo pipefail
port=${PORT:-7402}
work=$(mktemp -d)
trap 'rm -rf "$work"' EXIT
stet build --quiet -o "$work/server"
cd "$work"

# Starts the server, pastes standard input into it, and prints the replies.
console() (
  exec 4< <(exec timeout 300 ./server --port "$port" --data data 2>>log)
  trap "kill $!; cat <&4 >/dev/null" EXIT
  read -r _listening <&4
  exec 3<>"/dev/tcp/127.0.0.1/$port"
  { cat; echo quit; } >&3
  cat <&3
)

names=(ßßßßßßßßßßßßßßßßßßßßßßßßßßßßßß{10..73})
{
  for a in "${names[@]}"; do echo "path $a vehicle 36 50 6"; done
  for a in "${names[@]}"; do
    for b in "${names[@]}"; do [[ ! $a < $b ]] || echo "cross $a 1 $b 1"; done
  done
  for a in "${names[@]}"; do
    for b in "${names[@]}"; do [[ $a == "$b" ]] || echo "agree $a $b 99"; done
  done
} >entered

{ printf 'create J\ngeometry J\n'; cat entered; } | console >/dev/null
printf 'geometry J\nshow\n' | console | sed -n 's/^  //p' | cmp - entered
stars=$(printf 'geometry J\nclearances\n' | console | grep -o '99\*' | wc -l)
[ "$stars" -eq 4032 ] || { echo "clearances has $stars stars, and not 4032" >&2; exit 1; }

# With paths this slow, the geometry needs longer than every agreed time.
unused=$({
  echo 'geometry J'
  for a in "${names[@]}"; do echo "path $a vehicle 1 50 1000"; done
  echo clearances
} | console | grep -c '^  not used: agree .* 99, the geometry needs 3607 s$')
[ "$unused" -eq 4032 ] || { echo "$unused agreed times aren't used, and not 4032" >&2; exit 1; }
echo passed
