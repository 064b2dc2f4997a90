# Lock Loss Watchdog
Follows a timing daemon's rotating servo logs. When the servo goes into holdover, it reports when
that began, projects when the time error will exceed your budget, and raises an alert as that
deadline nears. Build it with `stet build`, which writes tmp/main.

    tmp/main FOLDER --budget NS --aging PPB [--notice 10m] [--silence 1m]

| Option | Meaning |
|-|-|
| `--budget` | The largest time error that's allowed, in nanoseconds |
| `--aging` | Your estimate of how fast the oscillator's frequency ages, in ppb a day |
| `--notice` | How long before the deadline to raise the alert |
| `--silence` | How long to go without a sample before warning of it |

It runs until it's stopped, and writes JSON lines to standard error. An alert has the level `error`
and a `msg` that begins with `alert:`. It exits with 1 if it can't watch the folder at the start,
and with 2 for a wrong command line.

## Try it
```sh
logs=$(mktemp -d) now=$(date +%s)
echo "${now}000000000 locked -12 4210.375" >> $logs/servo.log
timeout 4 tmp/main $logs --budget 1500 --aging 0.5 &
sleep 1; echo "$((now + 1))000000000 holdover 0 4210.375" >> $logs/servo.log  # over 6 hours left
mv $logs/servo.log $logs/servo-1.log
sleep 1; echo "$((now + 2))000000000 holdover 0 4215" >> $logs/servo.log      # 5 minutes: an alert
sleep 1; echo "$((now + 3))000000000 locked 4 4210.4" >> $logs/servo.log      # the alert is cleared
wait
```

## The logs
The daemon appends a line to `servo.log` for each sample. It rotates by renaming that file to
`servo-N.log`, where N goes up by one each time, and starting another. A line has four fields, with
spaces between them:

1. The timestamp, in nanoseconds since 1970.
2. The state: `locked`, `holdover` or `unlocked`.
3. The phase offset, in whole nanoseconds.
4. The frequency correction, in ppb, with up to six decimals.

## The model
At a time *t* after the last locked sample, the modeled time error is the sum of:

- the size of that sample's phase offset
- the distance between the servo's correction and that sample's, added up over *t*, where each
  correction lasts until the next sample
- aging × *t*² / 2

The deadline is the last whole second of the clock at which that's no more than the budget.

## What's proved
For any samples that are read, even if their timestamps go back:

- A holdover is dated from the last locked sample before it. Its start and its end are each
  announced once.
- The deadline is exact: the modeled error is within budget at every whole second up to it, and at
  none after it.
- Whenever the watchdog checks, an alert is up if the modeled error is over budget at some whole
  second before the notice runs out, or if there's no locked sample to project from. The deadline
  isn't called near any sooner than the notice.
- A return to lock ends the holdover and clears its alert. No other sample, and no check, clears it.

## What's only tested
- That every sample is read once and in order. The tests have random rotations, a daemon that
  rotates during a read, failing reads, and thousands of real rotations at full speed.
- That a check comes after each change and once a second, and what time it goes by.
- When a near alert becomes a passed one.
- Parsing the samples, and the wording of the output.
