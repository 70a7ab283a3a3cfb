#!/bin/sh
# Sends the most dated calls that an extract may have, to a server that has no room to keep them.
. "$(dirname "$0")/helpers/server.sh"
export STET_MEMORY=256M

field() { printf -- '--end\r\nContent-Disposition: form-data; name="%s"\r\n\r\n%s\r\n' "$1" "$2"; }

# The extract is 900 MB, so it's made as it's sent. Each of 1,999 seconds has 10,000 calls to
# numbers of 20 digits, and then the last second's come again.
form() {
  field number INV-1
  field month 2026-12
  field charges '[{"destination":"UK","amount":200000}]'
  printf -- '--end\r\nContent-Disposition: form-data; name="extract"; filename="calls.csv"\r\n\r\n'
  awk 'BEGIN {
    for (i = 0; i < 10000; i++) calls[i] = sprintf("44%018d,60,2026-12-01T00:", i)
    for (round = 0; round < 2000; round++) {
      second = round < 1999 ? round : 1998
      ORS = sprintf("%02d:%02dZ\n", second / 60, second % 60)
      for (i = 0; i < 10000; i++) print calls[i]
    }
  }'
  printf -- '\r\n--end--\r\n'
}

start
log_in
key=$(add_partner acme '{"threshold_percent":0,"dated_calls":true,"destinations":[
  {"name":"UK","prefixes":["44"],"price_per_minute":0.01}]}')

form | call "$key" /partners/acme/invoices -X POST -T - \
  -H 'Content-Type: multipart/form-data; boundary=end' >review.json
expect review.json '"disputed":100.00,"lines":20000000,"matched":19990000,"unmatched":10000,'
expect review.json '"unmatched_by_reason":{"duplicate":10000},'
expect review.json '"first_call_at":"2026-12-01T00:00:00.000Z","last_call_at":"2026-12-01T00:33:18.000Z"'

kill -9 $server
wait $server || true
start
echo '[]' >charges.json
echo '44,60,2026-12-01 00:33:18' >late.csv
test "$(send_invoice acme "$key" INV-2 2026-12 charges.json late.csv)" = 409
expect reply.json 'overlaps that of invoice INV-1'

stop
