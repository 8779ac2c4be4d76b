#!/bin/sh
# Runs the built program, $PROGRAM, on large inputs. It starts in an empty folder.
set -eu

printf 'country,region,tax_class,from,percent\nDE,,standard,2020-01-01,19\n' > rates.csv

# Writes an export of $1 orders with $2 lines each. $3 is an awk expression for line k's price in
# whole euros, and $4 is the amount of each order's refund.
write_export() {
  awk -v orders="$1" -v lines="$2" -v refund="$4" 'BEGIN {
    printf "{\"orders\":["
    for (n = 1; n <= orders; n++) {
      printf "%s{\"id\":\"%d\",\"currency\":\"EUR\",\"lines\":[", (n > 1 ? "," : ""), n
      total = 0
      for (k = 1; k <= lines; k++) {
        price = '"$3"'
        total += price
        printf "%s{\"id\":\"%d\",\"sku\":\"S%d\",\"name\":\"Thing\",", (k > 1 ? "," : ""), k, k
        printf "\"quantity\":1,\"unit_price\":%d}", price
      }
      printf "],\"shipments\":[{\"id\":\"P\",\"date\":\"2026-03-02\","
      printf "\"address\":{\"country\":\"DE\"},\"items\":["
      for (k = 1; k <= lines; k++) printf "%s{\"line\":\"%d\",\"quantity\":1}", (k > 1 ? "," : ""), k
      printf "]}],\"payments\":[{\"amount\":%d}],", total
      printf "\"refunds\":[{\"id\":\"R\",\"date\":\"2026-03-09\",\"amount\":%s}]}\n", refund
    }
    print "]}"
  }' > orders.json
}

# Converts into the folder $1, and expects the exit code $2 and the summary $3. $4 has any more
# options.
expect_run() {
  code=0
  summary=$("$PROGRAM" orders.json --rates rates.csv --books "$1" ${4:-}) || code=$?
  if [ "$code $summary" != "$2 $3" ]; then
    echo "$1: expected '$2 $3', but got '$code $summary'"
    exit 1
  fi
}

"$PROGRAM" --help | grep -q usage

write_export 50000 3 '2 ^ k' 10
expect_run many 0 '50,000 new sales, 50,000 new credits, 0 unresolved amounts'
cp many/documents.jsonl before
expect_run many 0 '0 new sales, 0 new credits, 0 unresolved amounts'
cmp before many/documents.jsonl

write_export 1 20000 'k' 5000
expect_run long 1 '1 new sale, 0 new credits, 1 unresolved amount'
grep -q 'several_explanations.*and more' long/unresolved.csv

# The same order with 0.50 still to pay, and a refund that's only explained by taking that off.
write_export 1 20000 'k' 1.50
sed 's/"amount":200010000}/"amount":200009999.50}/' orders.json > underpaid.json
mv underpaid.json orders.json
expect_run debt 0 '1 new sale, 1 new credit, 0 unresolved amounts'

# Every price but the last is even, and that one is more than the refund, which is odd. The divisor
# shows at once that nothing fits.
write_export 1 60 '(k < 60 ? 2 * (k * k * k * 7919 % 1000003) + 2 : 90000001)' 20000001
expect_run odd 1 '1 new sale, 0 new credits, 1 unresolved amount'
grep -q no_explanation odd/unresolved.csv

# With a cheap odd price, and all the others multiples of 4, it takes too long to show that.
write_export 1 60 '(k < 60 ? 4 * (k * k * k * 7919 % 1000003) + 4 : 1)' 40000002
expect_run hard 1 '1 new sale, 0 new credits, 1 unresolved amount'
grep -q too_many_combinations hard/unresolved.csv

# One refund on the long order has a return less a fee, an allowance on every other line, and
# goodwill. The second run reads its credit back.
write_export 1 20000 'k' 1001999
awk '{
  at = index($0, "\"refunds\"")
  if (at == 0) { print; next }
  printf "%s\"return_fee\":1,\"return_notes\":[{\"date\":\"2026-03-09\",", substr($0, 1, at - 1)
  printf "\"refund\":\"R\",\"items\":[{\"line\":\"1000\",\"quantity\":1}],"
  printf "\"goodwill\":1000000,\"allowances\":["
  for (k = 1; k < 20000; k += 2) printf "%s{\"line\":\"%d\",\"amount\":0.10}", (k > 1 ? "," : ""), k
  print "]}]," substr($0, at)
}' orders.json > noted.json
mv noted.json orders.json
expect_run parts 0 '1 new sale, 1 new credit, 0 unresolved amounts'
expect_run parts 0 '0 new sales, 0 new credits, 0 unresolved amounts'

# Gives each order's refund a note whose text names all of its lines.
name_all_lines() {
  sed 's/"refunds"/"return_notes":[{"date":"2026-03-09","refund":"R","text":"Thing"}],&/' \
    orders.json > noted.json
  mv noted.json orders.json
}

# All of the long order comes back, five cents short. The second run reads its credit back.
write_export 1 20000 'k' 200009999.95
name_all_lines
expect_run short 0 '1 new sale, 1 new credit, 0 unresolved amounts' '--rounding 0.05'
expect_run short 0 '0 new sales, 0 new credits, 0 unresolved amounts'

# A cent from the hard refund above, it's the search for near goods that gives up.
write_export 1 60 '(k < 60 ? 4 * (k * k * k * 7919 % 1000003) + 4 : 1)' 40000002.01
name_all_lines
expect_run near 1 '1 new sale, 0 new credits, 1 unresolved amount'
grep -q no_explanation near/unresolved.csv
expect_run near 1 '0 new sales, 0 new credits, 1 unresolved amount' '--rounding 0.05'
grep -q too_many_combinations near/unresolved.csv

# All of the long order is refunded unshipped, with two of each line. Then each line is cut to one.
write_export 1 20000 'k' 400020000
sed 's/"shipments":.*"payments":\[{"amount":200010000}/"payments":[{"amount":400020000}/' \
  orders.json > cut.json
sed 's/"quantity":1,/"quantity":2,/g' cut.json > orders.json
expect_run cut 0 '0 new sales, 0 new credits, 0 unresolved amounts'
mv cut.json orders.json
expect_run cut 0 '0 new sales, 0 new credits, 0 unresolved amounts'
expect_run cut 0 '0 new sales, 0 new credits, 0 unresolved amounts'
test "$(grep -c '"type":"cut".*"units":1' cut/journal.jsonl)" = 20000
