#!/bin/sh
# Downloads a month's sheet that's too large to fit in the server's memory beside its invoices.
. "$(dirname "$0")/helpers/server.sh"
export STET_MEMORY=320M
export SMTP=127.0.0.1:$((PORT + 1))  # No relay is there, which keeps the mail out of the log.

start
log_in
key=$(add_partner acme '{"threshold_percent":2,"destinations":[]}')

# The sheet repeats the number on each row, and doubles each quote, so it comes to 220 MB.
junk_charges '\"' >charges.json
quotes=$(printf '%097d' 0 | tr 0 '"')
for number in $(seq 100 199); do
  test "$(send_invoice acme "$key" "$number$quotes" 2027-01 charges.json /dev/null)" = 201
done

call "$token" /disputes/2027-01 -f -o sheet.csv
test "$(wc -l <sheet.csv)" -eq 500001
test "$(sort -u sheet.csv | tr -d '"' | grep -c '^acme,1..,....,0,0,0.0000,2.00,1.00,1.00.$')" -eq 500000

stop
