# Helpers for the scripts that run the built server.
set -e

export ADMIN_NAME=admin ADMIN_PASSWORD='a long password' MAIL_FROM=desk@example.com SMTP=log
trap 'kill $server 2>/dev/null || true' EXIT

start() {
  "$PROGRAM" >>server.log 2>&1 &
  server=$!
  curl -fs --retry 30 --retry-delay 1 --retry-connrefused -o /dev/null "$URL/healthz"
}

stop() {
  kill $server
  wait $server
}

# call CREDENTIAL PATH [curl's options]
call() {
  credential=$1 path=$2
  shift 2
  curl -sS -H "Authorization: Bearer $credential" "$@" "$URL$path"
}

text_field() { sed "s/.*\"$1\":\"\([^\"]*\)\".*/\1/"; }

expect() {
  grep -qF -- "$2" "$1" || { echo "$1 lacks $2: $(head -c 500 "$1")"; exit 1; }
}

# Sets $token to the admin's.
log_in() {
  token=$(curl -fsS "$URL/login" --json '{"name":"admin","password":"a long password"}' | text_field token)
}

# add_partner ID AGREEMENT, which prints the partner's key. The agreement begins in January 2020.
add_partner() {
  call "$token" "/partners/$1" -f -X PUT --json "{\"name\":\"$1\",\"email\":\"$1@example.com\"}" >/dev/null
  call "$token" "/partners/$1/agreements/2020-01" -f -X PUT --json "$2"
  call "$token" "/partners/$1/keys" -f --json '{"label":"billing"}' | text_field key
}

# large_agreement NAME_FORMAT PRICE [SETTING=VALUE...] prints an agreement whose destinations are
# numbered from 1000. Each one's name is its number in printf's NAME_FORMAT. Its prefix is its number
# too, or if it has several, they have three more digits. The first line of awk has the settings.
large_agreement() {
  name_format=$1 price=$2
  shift 2
  awk -v name="$name_format" -v price="$price" '
    BEGIN { destinations = 5000; prefixes = 1; threshold = 2 }
    END {
      printf "{\"threshold_percent\":%s,\"destinations\":[", threshold
      for (d = 1000; d < 1000 + destinations; d++) {
        printf "%s{\"name\":\"" name "\",\"price_per_minute\":%s,\"prefixes\":[", (d > 1000 ? "," : ""), d, price
        if (prefixes == 1) printf "\"%d\"", d
        else for (p = 0; p < prefixes; p++) printf "%s\"%d%03d\"", (p ? "," : ""), d, p
        printf "]}"
      }
      print "]}"
    }' "$@" /dev/null
}

# full_charges NAME_FORMAT AMOUNT prints the most charges that an invoice may have. They're numbered
# and named as large_agreement's destinations are.
full_charges() {
  NAME=$1 awk -v amount="$2" 'BEGIN {
    for (d = 1000; d < 6000; d++) {
      printf "%s{\"destination\":\"" ENVIRON["NAME"] "\",\"amount\":%s}", (d > 1000 ? "," : "["), d, amount
    }
    print "]"
  }'
}

# junk_charges TEXT prints that many charges of 1.00. None is for an agreed destination, and each
# one's name is 100 bytes long, since it has TEXT 96 times.
junk_charges() {
  full_charges "%d$(for _ in $(seq 96); do printf %s "$1"; done)" 1
}

# send_invoice PARTNER KEY NUMBER MONTH CHARGES_FILE EXTRACT_FILE prints the status, and leaves the
# reply in reply.json.
send_invoice() {
  call "$2" "/partners/$1/invoices" -o reply.json -w '%{http_code}' --form-string "number=$3" \
    -F "month=$4" -F "charges=<$5" -F "extract=@$6"
}

# send_invoices PARTNER KEY COUNT MONTH CHARGES_FILE EXTRACT_FILE sends that many new invoices, four
# at a time. Their numbers are 100, 101 and so on.
send_invoices() {
  for number in $(seq 100 $((99 + $3))); do
    printf '%s\n' next "url $URL/partners/$1/invoices" "oauth2-bearer $2" 'output /dev/null' \
      'write-out %{http_code}\n' "form number=$number" "form month=$4" "form charges=<$5" "form extract=@$6"
  done | sed 1d | curl --no-progress-meter --parallel --parallel-max 4 --config - >statuses.txt
  test "$(grep -c 201 statuses.txt)" -eq "$3"
}

# expect_sheet MONTH [ROWS_FILE...] wants the header and then just those rows, ten times out of ten.
expect_sheet() {
  month=$1
  shift
  printf '\357\273\277partner,invoice,destination,calls,seconds,expected,threshold_percent,invoiced,disputed\r\n' |
    cat - "$@" >expected.csv
  for _ in $(seq 10); do
    call "$token" "/disputes/$month" -f -o sheet.csv
    cmp expected.csv sheet.csv
  done
}
