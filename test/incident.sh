#!/bin/sh
set -e
# Plays an incident against the built server, with real sockets and files, and a kill in the middle.

RESPONDER=a-responders-long-secret

start() {
  RESPONDERS="rita:$RESPONDER" "$PROGRAM" >>server.log 2>&1 &
  server=$!
  curl -fsS --retry 30 --retry-delay 1 --retry-connrefused "$URL/healthz" >/dev/null 2>&1
}

# call SECRET PATH [CURL_OPTION…]
call() {
  secret=$1 path=$2
  shift 2
  curl -sS -H "Authorization: Bearer $secret" "$URL$path" "$@"
}

field() { sed -n "s/.*\"$1\":\"\{0,1\}\([^\",}]*\).*/\1/p"; }
new_token() { call "$RESPONDER" /tokens --json "{\"machine\":\"$1\"}" | field secret; }
upload() { call "$1" "/files?name=$2" -X POST -T "$2" | field id; }
promote() { call "$1" "/files/$2/promote?name=$3" -f -X POST | field id; }
disk_kib() { du -sk "${DATA:-data}" | cut -f1; }
status() { call "$1" "/files/$2" -o /dev/null -w '%{http_code}'; }

same() {
  if [ "$1" != "$2" ]; then
    echo "expected $2, but got $1" >&2
    exit 1
  fi
}

trap 'kill -9 "$server" 2>/dev/null || true' EXIT
start
stolen=$(new_token laptop)
builder=$(new_token builder)

head -c 100000000 /dev/urandom >large
large=$(upload "$builder" large)
since=$(date -u +%Y-%m-%dT%H:%M:%SZ)

# A download that's resumed, and one that overlaps both of its parts.
call "$stolen" "/files/$large" -r 0-59999999 -o copy
call "$stolen" "/files/$large" -C - -o copy
cmp large copy
call "$stolen" "/files/$large" -r 50000000-69999999 -o /dev/null

echo backdoor >small
planted=$(upload "$stolen" small)
same "$(status "$builder" "$planted")" 200
built=$(upload "$builder" small)

report=$(call "$RESPONDER" /leaks --json "{\"token\":\"$stolen\",\"since\":\"$since\"}")
same "$(echo "$report" | field exposed_bytes)" 100000000
same "$(echo "$report" | field quarantined_files)" 2

kill -9 "$server"
wait "$server" 2>/dev/null || true
start
same "$(status "$stolen" "$large")" 401
same "$(status "$builder" "$built")" 423
call "$RESPONDER" "/leaks/$(echo "$report" | field id)/cleared/$planted" -f -X PUT
same "$(status "$builder" "$built")" 200

# A clean machine reproduces the planted file, until its own token is reported.
leak=/leaks/$(echo "$report" | field id)
call "$RESPONDER" "$leak/cleared/$planted" -f -X DELETE
issued=$(call "$RESPONDER" /tokens --json '{"machine":"clean"}')
clean=$(echo "$issued" | field id)
copy=$(upload "$(echo "$issued" | field secret)" small)
same "$(call "$RESPONDER" "$leak/reproductions" --json "{\"token\":\"$clean\"}")" \
  "{\"reproduced\":[{\"file\":$planted,\"copy\":$copy},{\"file\":$built,\"copy\":$copy}]}"
same "$(status "$builder" "$built")" 200
call "$RESPONDER" /leaks -f --json "{\"token\":\"$clean\",\"since\":\"$since\"}" >/dev/null
same "$(status "$builder" "$built")" 423
call "$RESPONDER" "$leak/cleared/$planted" -f -X PUT

# Ten promotions of 100 MiB take less of the disk than one more copy would, and outlast a kill.
release=$(new_token release)
head -c 104857600 /dev/urandom >app-123
source=$(upload "$builder" app-123)
before=$(disk_kib)
for number in 1 2 3 4 5 6 7 8 9 10; do promoted=$(promote "$release" "$source" "app$number"); done
[ $(($(disk_kib) - before)) -lt 102400 ]
kill -9 "$server"
wait "$server" 2>/dev/null || true
start
call "$builder" "/files/$promoted" | cmp - app-123
call "$builder" "/files/$source" | cmp - app-123

# A download that's paused, by a pipe that nobody reads, when its file is quarantined.
second=$(new_token desktop)
mkfifo pipe
call "$builder" "/files/$(upload "$second" large)" -o pipe 2>/dev/null &
download=$!
exec 3<pipe
head -c 1000000 <&3 >/dev/null
call "$RESPONDER" /leaks -f --json "{\"token\":\"$second\",\"since\":\"$since\"}" >/dev/null
[ "$(wc -c <&3)" -lt 50000000 ]
code=0
wait "$download" || code=$?
same "$code" 18  # curl's code for a reply that's shorter than was promised

# A file that's gone from the disk is the server's fault, and not a 404.
rm "${DATA:-data}"/files/*
same "$(status "$builder" "$built")" 500

kill "$server"
wait "$server"
