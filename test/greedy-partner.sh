#!/bin/sh
# One partner sends large invoices until it's refused. The others still have to be served.
# This watches the server's real memory, so it doesn't depend on what the limits count.
. "$(dirname "$0")/helpers/server.sh"
export STET_MEMORY=512M
export SMTP=127.0.0.1:$((PORT + 1))  # No relay is there, which keeps the mail out of the log.

large_agreement %0100d 1 >agreement.json
seq -f %g,60 1000 5999 >every-destination.csv
junk_charges x >junk.json
echo '[]' >none.json

# flood CHARGES EXTRACT
flood() {
  export DATA="data-$1-$(basename "$2")"
  start
  log_in
  acme=$(add_partner acme @agreement.json)
  bolt=$(add_partner bolt @agreement.json)

  # It keeps trying, unless it's told that it has reached a limit of its own.
  for number in $(seq 0 599); do
    status=$(send_invoice acme "$acme" "$number" $((2020 + number / 100))-01 "$1" "$2")
    if [ "$status" = 409 ]; then break; fi
  done

  for number in $(seq 30); do
    send_invoice bolt "$bolt" "$number" 2027-01 junk.json /dev/null >/dev/null
    expect reply.json '"disputed":5000.00,'
  done

  test "$(call "$token" /disputes/2027-01 -f | grep -c '^bolt,')" -eq 150000
  test "$status" = 409
  stop
}

# A review grows with the invoice's charges, with its calls, or with both.
flood none.json every-destination.csv
flood junk.json /dev/null
flood junk.json every-destination.csv
