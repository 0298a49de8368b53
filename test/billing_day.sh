#!/bin/sh
# Checks that a program has to give a household's billing day. The first day of a history doesn't
# tell it: this one could be billed on the 28th, 29th, 30th or 31st.
set -e

# Builds a program that ends its call of History.new with these arguments.
build_with() {
  cat > tmp/billing_day/main.stet <<END
import planfit { History }
import time { Date }

fn main() {
  _ = History.new(Date { year: 2026, month: 2, day: 28 }, 2, $1)
}
END
  stet build tmp/billing_day/main.stet --dev -o tmp/billing_day/main > tmp/billing_day/log 2>&1
}

mkdir -p tmp/billing_day
trap 'rm -r tmp/billing_day' EXIT
build_with "[], billing_day: 31" || { cat tmp/billing_day/log; exit 1; }

for arguments in "[]" "[], billing_day: none"; do
  if build_with "$arguments"; then
    echo "a program that passes no billing day was built: $arguments"
    exit 1
  fi
done
