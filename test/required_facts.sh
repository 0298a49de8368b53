#!/bin/sh
# Checks that a program doesn't build if it leaves out something about the household. A default for
# any of these would be a guess, and a wrong guess can advise a switch that loses money.
set -e

# Builds a program that makes this call.
build() {
  cat > tmp/required_facts/main.stet <<END
import planfit { Catalog, Comparison, History }
import time { Date }

const february_28 = Date { year: 2026, month: 2, day: 28 }

pub fn ask(catalog: Catalog, history: History, comparison: Comparison) {
  _ = (catalog, history, comparison)
  _ = $1
}

fn main() {}
END
  stet build tmp/required_facts/main.stet --dev -o tmp/required_facts/main > tmp/required_facts/log 2>&1
}

accepts() {
  build "$1" || { cat tmp/required_facts/log; exit 1; }
}

refuses() {
  if build "$1"; then
    echo "a program was built that calls $1"
    exit 1
  fi
}

mkdir -p tmp/required_facts
trap 'rm -r tmp/required_facts' EXIT

# This household could be billed on the 28th, 29th, 30th or 31st.
accepts "History.new(february_28, 2, [], billing_day: 31)"
refuses "History.new(february_28, 2, [])"
refuses "History.new(february_28, 2, [], billing_day: none)"

accepts "comparison.advise(0, 0, :in_total(0), saved: [])"
refuses "comparison.advise(0, 0, :in_total(0))"
