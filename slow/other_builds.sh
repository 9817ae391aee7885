#!/bin/bash
# Approves some plans, and then opens that data with builds whose times differ. The gate doesn't run
# it, since it needs the source and builds it six times. Run it from the project's top.
set -euo pipefail
project=$PWD
port=${PORT:-7401}
work=$(mktemp -d)
trap 'rm -rf "$work"' EXIT
cd "$work"

# Builds the server with one edit to one file, or with none.
build() {
  cp -r "$project/src" "$project/saved" "$project/package.stet" .
  if [ $# -gt 0 ]; then
    sed "$2" "$project/src/$1" >"src/$1"
    if cmp -s "$project/src/$1" "src/$1"; then echo "$2 no longer changes $1" >&2; exit 1; fi
  fi
  stet build src/main.stet --dev --quiet -o server
}

# Starts the server, pastes standard input into it, and prints the replies.
console() (
  exec 4< <(exec timeout 60 ./server --port "$port" --data data 2>>log)
  trap "kill $!; cat <&4 >/dev/null" EXIT
  read -r _listening <&4
  exec 3<>"/dev/tcp/127.0.0.1/$port"
  { cat; echo quit; } >&3
  cat <&3
)

# Expects a command on a junction's day plan to print a line that matches a pattern.
expect() {
  reply=$(printf 'plan %s day\n%s\n' "$1" "$2" | console)
  grep -qE "$3" <<<"$reply" || { echo "$1: $2 didn't print $3, but: $reply" >&2; exit 1; }
}

# The scripts of README.md's example, which approve the Ring's day plan at revision 11.
example=$(sed -n '/^```script/,/^```/{/^```/!p}' "$project/README.md")

build
console >/dev/null <<END
create X
geometry X
path a vehicle 36 50 6
path b vehicle 36 50 6
cross a 18 b 12
plan X day
cycle 60
stage A a=600
stage B b=300
approve 6
$example
END

for edit in \
  'lights.stet:s/flashing_time = 4/flashing_time = 3/' \
  'lights.stet:s/red_amber_time = 2/red_amber_time = 1/' \
  'timing/changeovers.stet:s/stage => stage.demand())/stage => min(stage.demand(), 400))/'; do
  build "${edit%%:*}" "${edit#*:}"
  expect X plans 'revision 6, not approved'
  expect Ring plans 'revision 11, not approved'
done

# Only the printed symbol differs, so the lights are again those that were approved.
build lights.stet 's/"#"/"G"/'
expect Ring plans 'revision 11, approved'

build lights.stet 's/speed <= 30 { 3 }/speed <= 30 { 4 }/'
expect X plans 'revision 6, approved'
expect Ring timing 'A +900 +0 +29 '
for query in plans timing chart 'transition day evening'; do
  expect Ring "$query" 'revision 11, not approved'
done
expect Ring $'approve 11\nplans' 'revision 11, approved'
echo passed
