#!/bin/sh
# Checks that a program doesn't build if it leaves out something about the household. A default for
# any of these would be a guess, and a wrong guess can advise a switch that loses money.
set -e

# Builds a program that makes this call.
build() {
  cat > tmp/required_facts/main.stet <<END
import planfit { Catalog, Comparison, History }
import time { Date }

const february_28 = Date { year: 2026, month: 2, day: 28 }
const may_1 = Date { year: 2026, month: 5, day: 1 }

pub fn ask(catalog: Catalog, history: History, comparison: Comparison) {
  _ = (catalog, history, comparison)
  _ = $1
}

fn main() {}
END
  stet build tmp/required_facts/main.stet --dev -o tmp/required_facts/main > tmp/required_facts/log 2>&1
}

accepts() {
  build "$1" || { cat tmp/required_facts/log; exit 1; }
}

refuses() {
  if build "$1"; then
    echo "a program was built that calls $1"
    exit 1
  fi
}

# Takes a function and all of its arguments, and leaves out each of those in turn.
needs_all() {
  callee=$1
  shift
  accepts "$callee($(printf '%s, ' "$@"))"
  for left_out; do
    refuses "$callee($(printf '%s,\n' "$@" | grep -vxF "$left_out," | tr '\n' ' '))"
    grep -q 'error: arg-count' tmp/required_facts/log || { cat tmp/required_facts/log; exit 1; }
  done
}

mkdir -p tmp/required_facts
trap 'rm -r tmp/required_facts' EXIT

# This household could be billed on the 28th, 29th, 30th or 31st.
needs_all History.new "first_day: february_28" "cycle_count: 2" "usage: []" "billing_day: 31" \
  "covered_through: may_1"
refuses "History.new(february_28, 2, [], billing_day: none, covered_through: may_1)"
refuses "History.new(february_28, 2, [], billing_day: 31, covered_through: none)"

needs_all catalog.replay "history: history" "lines: 1"
needs_all comparison.cheapest "limit: :in_total(0)"
needs_all comparison.staying "current: 0" "saved: []" "offer_cycles_left: 0"
needs_all comparison.advise "current: 0" "leaving_fee: 0" "limit: :in_total(0)" "saved: []" \
  "offer_cycles_left: 0"
