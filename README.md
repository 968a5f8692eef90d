# Self Tuning Temperature Controller

A TCP server that plays a panel temperature controller and the heater block that it regulates. You
can set targets, take manual control, have it tune itself, run ramp-and-soak programs, and break its
sensor to see what it does.

    stet build
    tmp/main --listen 127.0.0.1:9000 --speed 0

| Flag | Meaning |
|-|-|
| `--listen HOST:PORT` | Where to listen. There's no sign-in, and all callers share one controller. |
| `--speed N` | Simulated seconds for each real one, up to 1000 (default 1). At 0, only `STEP` moves time. |
| `--lag N` | The block's time constant, from 60 to 300 seconds (default 180). |
| `--delay N` | How long power takes to reach the block, from 5 to 20 seconds (default 10). |

The block starts at the room's 20 °C, and each percent of power holds it 4 degrees higher. The
controller reads the sensor and sets the power once each simulated second. Nothing is saved to disk.

## A session
Connect with `nc 127.0.0.1 9000`, or any client that sends lines, and type what follows each `>`.
This tunes the loop, and then lets the sensor fall out of the block.

    > TARGET 200
    OK time=0 mode=manual target=200.00 reading=20.00 power=0.00 tuning=never_run fault=none
    > TUNE
    OK time=0 mode=tune target=200.00 reading=20.00 power=100.00 tuning=running fault=none
    > STEP 320
    OK time=320 mode=manual target=200.00 reading=188.52 power=0.00 tuning=settled fault=none
    > PROPOSAL
    OK kp=2.4973 ki=0.0273 kd=16.4975 periods=42,42,42,42 heights=23.18,23.18,23.17,23.17
    > ACCEPT
    OK kp=2.4973 ki=0.0273 kd=16.4975
    > AUTO
    OK time=320 mode=auto target=200.00 reading=188.52 power=0.00 tuning=settled fault=none
    > STEP 900
    OK time=1220 mode=auto target=200.00 reading=200.00 power=45.00 tuning=settled fault=none
    > SENSOR loose
    OK time=1220 mode=auto target=200.00 reading=200.00 power=45.00 tuning=settled fault=none
    > STEP 5
    OK time=1225 mode=fault target=200.00 reading=171.93 power=0.00 tuning=settled fault=fast_fall
    > TREND 2
    OK 2
    time=1224 target=200.00 reading=177.17 power=0.00 block=200.00
    time=1225 target=200.00 reading=171.93 power=0.00 block=200.00
    > AUTO
    ERR faulted

## Commands
A command is one line, in either case. The reply is `OK` and the status, unless the table says
otherwise. Degrees and percents may have two decimal places, and gains four.

| Command | What it does |
|-|-|
| `STATUS` | Changes nothing. `mode` is `manual`, `auto`, `tune` or `fault`. |
| `TARGET degrees` | Sets the target, from 0 to 400. |
| `MANUAL` | Holds the power where it is. |
| `POWER percent` | Sets the power in manual, from 0 to 100. |
| `AUTO` | Hands the power to the PID loop, which starts from where it is and eases in. |
| `LIMIT [percent]` | Replies like `OK limit=62.50`, after setting the loop's power limit if it's given. It runs from 0 to 100, and starts at 100. |
| `GAINS [kp ki kd]` | Replies with the gains, after setting them if they're given. They run from 0 to 100000, in %/°C, %/°C/s and %·s/°C. |
| `TUNE` | Starts swinging the block around the target, with the heater full on or off. |
| `ABORT` | Ends the run early. |
| `PROPOSAL` | Replies with the gains from the latest run that settled, and the swings behind them. |
| `ACCEPT` | Puts those gains to use, and replies with them. |
| `PROGRAM [band segment...]` | Replies with the program, after storing it if it's given. |
| `RUN` | Starts the program, or resumes it, in automatic. |
| `PAUSE` | Pauses the program. |
| `STOP` | Ends the program early, and makes it `ready`. |
| `PROGRESS` | Replies like `OK program=running segment=2 soaked=40 waited=18`. |
| `RESET` | Clears a fault, and leaves the controller in manual at 0%. |
| `SENSOR condition` | Makes the sensor `ok`, `noisy` (±4 degrees), `open` (no reading), `stuck` or `loose` (it cools to the room). |
| `HEATER condition` | Makes the heater `ok` or `dead`. |
| `STEP seconds` | Runs up to 3600 simulated seconds at once. |
| `TREND seconds` | Replies `OK n`, and then a line for each of the last n seconds, up to 3600. `block` is the true temperature. |

A refusal is `ERR` and one of `bad_argument`, `not_manual`, `tuning`, `not_tuning`, `no_proposal`,
`no_program`, `running`, `not_running`, `faulted`, `no_fault`, `sensor_open` or `stale_reading`. The
connection is closed after `ERR unknown` (not a command), `ERR too_long` (over 256 bytes) and `ERR full`
(too many callers), after an hour of silence, and when a line is left unfinished for 30 seconds.

**Tuning.** A run has `settled` once four swings in a row agree within 20% in period and height. It
then proposes gains by the Tyreus-Luyben rule. Otherwise `tuning` ends as `irregular` (20 swings),
`timed_out` (an hour), `aborted` or `faulted`. For an irregular run, try `SENSOR noisy` at `TARGET 50`.

**After a run** that ends without a fault, the controller goes back to the mode that it began in. It gets
the lower of two powers. One is what it had before: the manual power, or what the loop had accumulated.
The other holds the target, and is (target − 20) / 4, rounded down to a hundredth and at least 0.
Automatic eases in from there, whatever the gains, or from the limit if that's lower.

**Taking over.** `AUTO` never starts the loop with more accumulated power than holds the present reading,
so a warm-up's extra push doesn't come out later as overshoot. Above the target it starts with just that
power. At or below, it starts with that or the manual power, whichever is lower. The heater's own power
still eases from where it was. With a `ki` of 0 the loop keeps the whole manual power, since nothing
could build it up again.

**A takeover is too late** once the manual power would reach the target within the block's delay plus
about 20 seconds. Power that's on its way still arrives, and easing in takes 20 seconds to get from
100% to 0%. Any earlier, a tuned loop goes at most 5 degrees past the target. These are the peaks when
one that's tuned at 200 takes over from full power, on the way from cold:

| `--lag` | `--delay` | At a reading of 50 | 100 | 150 | 190 |
|-|-|-|-|-|-|
| 60 | 5 | 200 | 200 | 211 | 239 |
| 60 | 20 | 200 | 227 | 255 | 277 |
| 180 | 10 | 200 | 200 | 201 | 215 |
| 300 | 20 | 200 | 200 | 201 | 212 |

**Lowering the target.** As the block cools, the loop lets go of the power that it had accumulated, unless
`ki` is 0. Take any block that's tuned at 200 and has settled in automatic. If you lower the target and leave
it, the block goes at most 5 degrees below it. If you raise it again at any time, to the reading or above,
the block goes at most 5 degrees past it.

**Faults.** `sensor_open` means that there's no reading. `no_rise` means that the heater was given
well over the power that holds the reading, and it didn't rise: that takes 32 seconds at full power
from cold, and longer at less. `no_fall` is the reverse. A sensor that sticks while the power suits
its reading looks like a steady block, so it's noticed only once the power moves.

`fast_fall` means that the reading has fallen faster than the fastest block (`--lag 60`) can cool with
its heater off, even allowing for noise. On every block, a sensor that comes loose gets it within 5
seconds from a reading of 200 or more, 10 from 100 or more, and 30 from 50 or more, unless another
fault comes first. **Below 50 it may be left to `no_rise`.** A stuck sensor gets it too if it's mended
and drops that fast to the truth. After `RESET` only the readings since then count, so a sensor that's
still loose, and has cooled to below 50 by then, may also be left to `no_rise`.

The first 5 points of extra power aren't counted, and they hold the block 20 degrees higher. So a
loose sensor that's left to `no_rise` is never noticed while the power stays at 5% or less, where the
block settles at 40 or below. At 6% it takes 50 minutes, and at 10% ten. Nor does a sensor that sticks
at 400 or more give `no_rise`.

For `no_rise` the controller has to wait out the longest delay, since it doesn't know its block. So
with a stuck sensor a fast block gets much hotter before the heater is turned off. These are the peaks
for a tuned loop that's holding 200:

| `--lag` | `--delay` | The sensor comes loose | It sticks, and the target is raised to 400 |
|-|-|-|-|
| 60 | 5 | 203 | 341 |
| 60 | 20 | 202 | 341 |
| 180 | 10 | 202 | 263 |
| 300 | 20 | 201 | 241 |

**After you mend a stuck or loose sensor,** its old reading stands until the next second. Until then `AUTO`
and `RUN` get `ERR stale_reading`, unless they have another refusal. **Starting on a sensor that's still
broken goes by its reading,** however wrong that is: if it's stuck at 300, a program starts from 300.

## The power limit
`LIMIT 60` keeps the loop to 60%, with or without a program. Error doesn't pile up
while the limit holds the loop back, just as at 100%. **Manual power and tuning runs aren't limited,**
and setting the limit during a run gets `ERR tuning`.

**Too low a limit leaves the block short of its target,** and that isn't a fault. The loop can hold at
most 20 degrees plus 4 for each percent, so with `LIMIT 30` a target of 200 settles at 140. A program
that needs more waits, with no time limit, once the reading is more than the band short. It goes on
when the limit is raised. A sensor that sticks while the limit holds the block steady isn't noticed,
since the power doesn't move.

**The power eases down to the limit.** While it's above, each second lowers it by the whole easing step,
which is half a point for each second that the loop has run. `LIMIT 30`, `POWER 80`, `AUTO` gives 80, 79.50,
78.50, 77 and so on, and 30 after 14 seconds. `RUN` does the same, and so does a limit that's lowered while
the loop is easing in. A loop whose step is large enough is cut in the next second.

## Programs
`PROGRAM 5 120/20/300 200/10.5/0` stores a band of 5 degrees and two segments, in place of any earlier
program. The first segment climbs to 120 at 20 degrees a minute, and stays for 300 seconds. The band
is 0.5 to 400 degrees. There are one to eight segments, each `degrees/rate/soak`: 20 to 400 degrees,
0.01 to 600 degrees a minute, and 0 to 86400 whole seconds.

**Running.** `RUN` starts a `ready` or `done` program afresh, or resumes a `paused` one with its segment
and counts. A new ramp begins from the target. On a fresh start, that first becomes the reading (at
most 400). On resuming, it does so only if the two are more than the band apart. From manual, the loop
takes over as `AUTO` would if the target were the segment's temperature.

Each second, the program then does one of these:
- It **ramps,** if the target isn't at the segment's temperature. The target moves at the rate, but
  waits while the reading trails it by more than the band.
- It **soaks,** otherwise. The second counts if the reading is within the band of the temperature, on
  either side. If not, the program waits and keeps its count.

A segment ends once the target is at its temperature and no soak is left. After the last, the program
is `done`, and the loop holds that temperature. In `PROGRESS`, `soaked` is this segment's count, and
`waited` is all the seconds spent waiting since the program started.

**Interrupting.** `PAUSE` and `STOP` leave the mode, the target and the power as they are, so **the
heater stays on.** `MANUAL` or a fault pauses a program too, and only `RUN` resumes it. While it's
running, `TARGET` and `TUNE` get `ERR running`. While it's running or paused, so does storing a program.

**Sluggish gains make a program wait,** and waiting has no time limit. A loop trails a moving target,
and a ramp goes only as fast as the loop can keep within the band. `PROGRAM 5 120/20/300` waits 18
seconds on the default block once it's tuned at 200, but 1,262 with the factory gains. With a `ki` of 0
it may wait for ever. If `waited` keeps growing, tune the loop, widen the band or lower the rate.

**A fast ramp can overshoot by more than 5 degrees,** whether or not the target was lowered before it, since
the loop accumulates the power that it takes to climb. With `--lag 300`, tuned at 200, `PROGRAM 400 120/60/60`
peaks at 128 on a fresh block, and at 126 on one that has cooled with `TARGET 0`.

**A soak goes by the reading,** and not by the block. A sensor that sticks within the band keeps the
count going unless it leads to a fault.

## What's proved
These hold on every block. "Accumulated power" is what `ki` has built up, which
the loop would ask for if there were no error.

**Switching between manual and automatic**
- A switch leaves the power as it was, by `RUN` too. Manual then holds it until `POWER`, `TUNE` or a fault.
- Automatic then moves it by at most half a point in the first second, one point in the next, and so on.
  The only exception is a fault, which turns it off at once.
- Unless `ki` is 0, a takeover never starts with more accumulated power than holds the reading. Above the
  target it starts with just that, as far as the heater's range allows. At or below, it starts with that
  or the manual power, whichever is lower. For `RUN`, read the segment's temperature as the target.
  **This doesn't rule out overshoot,** since the power still has to ease down.

**The limit**
- Only `LIMIT` changes the limit, and it works at any time but during a tuning run.
- The loop never raises the power above the limit, and nor does going back to automatic after a tuning run.
- Every second in automatic ends within the limit, or else has lowered the power by its whole easing step.
- Unless `ki` is 0, every second in automatic leaves no more accumulated power than the limit.

**Gains and tuning**
- Only `GAINS` and `ACCEPT` change the gains in use, and neither can during a tuning run.
- The proposal changes only when a run settles, and it always has four regular swings. Measuring the
  swings, and working out the gains from them, are only tested.
- A run never ends with more power than holds its target, at the heater or accumulated in the loop.
- A run that ends without a fault goes back to the mode that it began in, with its earlier manual or
  accumulated power, or the power that holds the target if that's lower. Automatic eases in from that, or
  from the limit if that's lower still.
- Unless `ki` is 0, once a running loop's target is lowered, each second leaves no more accumulated power than
  holds the reading, until that has come down to the target. The 5 degrees either way are only tested.
- The smoothed rate that `kd` acts on gets at least a quarter nearer to the reading's real rate each
  second, so it dies away while the reading is still. Working out the power from it is only tested.

**Programs**
- Only `RUN` starts or resumes a program, and it works whenever one is stored and `AUTO` would work. A
  program runs only in automatic.
- Starting a `ready` or `done` program makes the target the reading, or 400 if that's lower.
- A segment never ends until the reading has been within the band of its temperature for its whole soak,
  though the seconds needn't be in a row. Only time adds to the count or moves on to a later segment.
- Once the target is at the temperature, every second within the band counts, and the segment ends as
  soon as its count is full. A fault pauses the program, and that second isn't counted.
- A program moves the target only toward the segment's temperature, never past it, and no faster than the
  rate, rounded up to a hundredth each second. It doesn't move it further from a reading that trails by
  more than the band. That a ramp keeps up its rate is only tested.

**Faults**
- A missing reading is a fault at once. During any fault the heater is off, though power that's already
  on its way still arrives.
- Only `RESET` ends a fault. It needs a reading, and doesn't restart the heater.
- `AUTO` and `RUN` are refused while the latest reading came from a stuck or loose sensor that's now `ok`
  or `noisy`, and the next second ends that. Which refusal they get is only tested.
- `fast_fall` latches exactly when a reading is too far under the controller's running estimate of the
  coolest that a block could be. Otherwise `no_rise` and `no_fall` latch exactly when its count of power
  that the reading hasn't answered passes 3,000 percent-seconds. That holds in any mode, and until there's
  a fault only time changes the estimate or the count, so repeating a command doesn't put one off.
- A loose sensor gets a fault within 5 seconds from a reading of 200 or more, 10 from 100 or more, and 30
  from 50 or more, unless the sensor is changed. A `RESET` starts the time again, from the reading then.
- A stuck or loose sensor lets the block get only so hot, until the sensor is changed or a fault is
  reset. Take its reading plus 21 degrees, or where the power already on its way would take the block,
  whichever is higher. The block gets at most 12,400 / lag degrees hotter than that, which is 69 on the
  default block. **That's no protection on a hot block,** since it allows the 420 degrees of full power
  from a reading of about 330 on the default block, and about 190 at `--lag 60`. Nor does it promise a
  fault, and a stuck sensor may never get one.
- A healthy block never gets a fault, even with a noisy sensor. Healthy means that the heater and the
  sensor have both worked ever since the start or the last `RESET`.

**Everything else**
- A line that's refused, or that can't be parsed, changes nothing.
- Only `TARGET`, `RUN` and a running program change the target, and only `SENSOR` and `HEATER` break or
  mend a part.
- Nothing reaches the controller but a caller's latest line, and the passing of time.
- The server's own arithmetic and indexes stay in range, apart from the 64-bit counts of seconds. That
  proposed gains fit their range is checked on every run.

**Where the proofs stop.** They cover a command once it has been parsed, and each simulated second.
- It's proved that no other line is read as `RESET`, as `RUN` or as setting the limit. The rest of reading
  a line, including its numbers, is only tested. So are the replies, that a line isn't run twice, and how
  many seconds the clock passes.
- Some rules are proved of the controller alone, and it's only tested that commands and the clock add
  nothing to them: what a takeover starts with, going back after a tuning run, how a program moves the
  target, and that every good second of a soak counts.
- Three are proved of the PID loop alone: that accumulated power stays within the limit, that it's let go
  after a lowered target, and how the rate for `kd` is smoothed. That the controller gives the loop the
  right gains, targets and readings is only tested.

src/health.stet, src/runaway.stet and src/deadline.stet have the arguments about a healthy block, a broken
sensor and how soon a loose one is noticed.

## What's only tested
- How soon a stuck sensor, a loose one below 50 or a dead heater is noticed, and the peaks in the
  tables above.
- That `fast_fall` agrees with comparing every pair of readings since the last `RESET`.
- A tighter limit for a stuck or loose sensor: the block gets no hotter than full power would make it
  in the time that the watchdog allows.
- That `no_rise` and `no_fall` never blame power that moved the reading 10 degrees the right way, even
  when a part has just been mended.
- That the PID loop reaches its target, and that tuned gains overshoot by at most 5 degrees from cold
  and 0% power, after a takeover that's in time, or either way after a lowered target.
- That a limited loop uses all the power that it's allowed, that error doesn't pile up meanwhile, and
  that a tuned one overshoots by at most 5 degrees once the limit is lifted.
- That programs agree with a plain model of their rules, second by second. That covers a ramp's exact
  distance, when resuming takes the reading as its target, `waited`, `PAUSE`, `STOP` and their refusals,
  and that the program that's stored is the one that was typed.
- That the whole server answers any two of 25 sample lines just as a bench on its own does.
- The block's curve, the clock, the flags, reading commands and wording replies, the trend, and
  callers who act at the same time or find the server full.
