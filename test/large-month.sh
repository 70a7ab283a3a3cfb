#!/bin/sh
# Downloads the sheet of a month that has 3,100 accepted invoices of 5,000 destinations each.
. "$(dirname "$0")/helpers/server.sh"
export SMTP=127.0.0.1:$((PORT + 1))  # No relay is there, which keeps the mail out of the log.

large_agreement D%d 0.10 >agreement.json
full_charges D%d 1.00 >charges.json
seq -f %g,600 1000 5999 >calls.csv

start
log_in

for partner in $(seq -f p%g 0 99); do
  key=$(add_partner "$partner" @agreement.json)
  send_invoices "$partner" "$key" 31 2026-12 charges.json calls.csv
done
expect_sheet 2026-12

key=$(add_partner zz '{"threshold_percent":2,"destinations":[
  {"name":"UK","prefixes":["44"],"price_per_minute":0.02},
  {"name":"UK mobile","prefixes":["447"],"price_per_minute":0.10}]}')
echo '[{"destination":"UK","amount":5.00}]' >uk.json
test "$(send_invoice zz "$key" Z 2026-12 uk.json /dev/null)" = 201
printf 'zz,Z,UK,0,0,0.0000,2.00,5.00,5.00\r\n' >zz.csv
expect_sheet 2026-12 zz.csv

key=$(add_partner a @agreement.json)
test "$(send_invoice a "$key" A 2026-12 charges.json /dev/null)" = 201
printf 'a,A,D%d,0,0,0.0000,2.00,1.00,1.00\r\n' $(seq 1000 5999) >a.csv
expect_sheet 2026-12 a.csv zz.csv

stop
start
expect_sheet 2026-12 a.csv zz.csv
stop
