#!/bin/sh
# Sends the built server the largest agreement, invoice and extract that it takes, and checks that
# the review is still there after a kill.
. "$(dirname "$0")/helpers/server.sh"
export STET_MEMORY=1G

upload() {
  call "$key" /partners/acme/invoices -F number=INV-1 -F month=2027-01 -F 'charges=<charges.json' -F "extract=@$1"
}

start
log_in

# 5,000 destinations of 150 prefixes each, which is nearly 8 MiB.
large_agreement 'to %d' 0.01 prefixes=150 >agreement.json
key=$(add_partner acme @agreement.json)
call "$token" /partners/acme/agreements/2020-01 -f >saved-agreement.json
expect saved-agreement.json '"5999149"'

full_charges 'to %d' 40 >charges.json

# 20 million lines. Each destination has 3,800 calls of a minute, so 38.00 is expected, 38.76 is
# allowed and 1.24 is disputed. The other million lines have no destination.
awk 'BEGIN {
  for (i = 0; i < 95000; i++) printf "%d%03d4567,60\n", 1000 + i % 5000, i % 150
  for (i = 0; i < 5000; i++) print "99991234567,60"
}' >part.csv
for _ in $(seq 200); do cat part.csv; done >calls.csv
upload calls.csv >review.json
expect review.json '"invoiced":200000.00,"disputed":6200.00,"lines":20000000,"matched":19000000,"unmatched":1000000,'

# Half of these 5,000 charges are credits, and the others add up to exactly ten billion.
awk 'BEGIN {
  printf "[{\"destination\":\"to 1000\",\"amount\":-9999904997}"
  for (d = 1001; d < 5999; d++) printf ",{\"destination\":\"to %d\",\"amount\":%d}", d, (d < 3500 ? 38 : -1)
  print ",{\"destination\":\"to 1000\",\"amount\":9999905038}]"
}' >credits.json
test "$(send_invoice acme "$key" INV-2 2027-01 credits.json calls.csv)" = 201
expect reply.json '"invoiced":92504.00,"disputed":2.24,"lines":20000000,'

echo "10000004567,60" >>calls.csv
upload calls.csv >refusal.json
expect refusal.json 'over 20000000 lines'

kill -9 $server
wait $server || true
start
call "$key" /partners/acme/invoices/INV-1 -f >saved.json
expect saved.json '"revision":1,'
expect saved.json '"disputed":6200.00,'
test "$(call "$key" /partners/acme/invoices/INV-2 -f | grep -o '"invoiced":-1.00,' | wc -l)" -eq 2499
expect server.log 'to 5999: 1.24 disputed'
test "$(call "$key" /partners/acme/invoices/INV-1/unmatched.csv -f | wc -l)" -eq 1000001
test "$(call "$token" /disputes/2027-01 -f | grep -c ',38.0000,2.00,40.00,1.24')" -eq 5000

stop
