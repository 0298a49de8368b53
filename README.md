# planfit

A Stet package that replays a household's real usage through hundreds of phone plans at once. SPEC.md describes it, and NOTES.md has its rules.

## Demo
`stet run demo/main.stet` prints:

```text
Plan            A year  Slow days
Unlimited      $900.00          0
Fixed 15       $480.00         21
Top-up 15      $552.00          0
Day pass 15    $585.00          0
Rollover 15    $516.00          0

They're on Unlimited, and accept 2 slow days a month.
Switching to Rollover 15 saves $314.00 after fees.

2026-07-01 to 2026-07-31
  Monthly fee            $32.00
  Extra lines (2)        $10.00
  Top-ups (2)            $12.00
  Total                  $54.00

  From the allowance    15.0 GB
  From saved data        9.9 GB
  From top-ups           1.6 GB
```

## Speed
`stet build bench/main.stet -o tmp/bench && tmp/bench` times it beside the plain version.
