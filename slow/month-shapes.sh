#!/bin/sh
# Downloads the sheets of the months that take the most work for each byte that's sent. Each has to
# arrive whole, while other callers are answered. It takes ten minutes, and about 8 GB of memory.
#
#     stet build && PROGRAM=$PWD/tmp/main slow/month-shapes.sh
. "$(dirname "$0")/../test/helpers/server.sh"
export PORT=${PORT:-8090}
export URL=http://127.0.0.1:$PORT SMTP=127.0.0.1:$((PORT + 1))
folder=$(mktemp -d)
cd "$folder"

# month PARTNERS INVOICES_EACH SIZE DISPUTING
# Each review has SIZE destinations that were called, and SIZE that were only charged for or
# credited, with the longest names. It disputes one of them if its partner's number is a multiple of
# DISPUTING, in as short a row as there can be. Otherwise it's accepted.
month() {
  echo "month $*"
  large_agreement %0100d 1000 threshold=0 destinations="$3" >agreement.json
  seq -f %g,60 1000 $((999 + $3)) >calls.csv
  awk -v size="$3" 'BEGIN {
    printf "[{\"destination\":\"%0100d\",\"amount\":100}", 1000
    for (d = 2; d < size; d++) printf ",{\"destination\":\"x%099d\",\"amount\":-0.01}", d
  }' >credits.json
  echo ']' | cat credits.json - >accepted.json
  echo ',{"destination":"x","amount":1}]' | cat credits.json - >disputed.json

  start
  log_in
  : >rows.csv
  for n in $(seq -w "$1"); do
    key=$(add_partner "p$n" @agreement.json)
    if [ "$(expr "$n" % "$4")" = 0 ]; then
      send_invoices "p$n" "$key" "$2" 2026-12 disputed.json calls.csv
      printf "p$n,%d,x,0,0,0.0000,0.00,1.00,1.00\r\n" $(seq 100 $((99 + $2))) >>rows.csv
    else
      send_invoices "p$n" "$key" "$2" 2026-12 accepted.json calls.csv
    fi
  done

  expect_sheet 2026-12 rows.csv &
  downloads=$!
  while kill -0 $downloads 2>/dev/null; do curl -fsS --max-time 1 -o /dev/null "$URL/healthz"; done
  wait $downloads
  stop
  rm -r data
}

month 25 100 5000 25  # The largest reviews, and only the last partner's are disputed.
month 25 100 5000 1   # The same, with one row each. The server only sends after about 1,700 of them.
month 2000 100 2 2000 # Very many small reviews, nearly all accepted.
month 2000 100 2 1    # The same, all disputed.

rm -r "$folder"
echo passed
