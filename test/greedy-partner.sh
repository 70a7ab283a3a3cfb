#!/bin/sh
# One partner sends the largest invoices until it's refused. The others still have to be served.
. "$(dirname "$0")/helpers/server.sh"
export STET_MEMORY=512M
export SMTP=127.0.0.1:$((PORT + 1))  # No relay is there, which keeps the mail out of the log.

start
log_in
agreement='{"threshold_percent":2,"destinations":[]}'
acme=$(add_partner acme "$agreement")
bolt=$(add_partner bolt "$agreement")
junk_charges x >charges.json

# It keeps trying, unless it's told that it has reached a limit of its own.
for number in $(seq 0 599); do
  status=$(send_charges acme "$acme" "$number" $((2028 + number / 100))-01)
  if [ "$status" = 409 ]; then break; fi
done

for number in $(seq 30); do
  send_charges bolt "$bolt" "$number" 2027-01 >/dev/null
  expect reply.json '"disputed":5000.00,'
done

test "$(call "$token" /disputes/2027-01 -f | grep -c '^bolt,')" -eq 150000
test "$status" = 409

stop
