# Truck brake test verdicts

A haulage workshop tests a truck's brakes on rollers before sending it for inspection. This library,
with its small command, judges those readings for strength, balance and drag. It answers **pass**,
**advisory**, **retest** with more load, or **fail**, and names the wheels that most need attention.

A lightly loaded wheel locks before its brake has shown what it can do. So the program tells real
defects from tests that were made with too little load, and can plan the load for the retest.

## Judge a sheet
The mechanic's readings go on a *sheet*. [This one](examples/small-trailer.json) is for a trailer
with one axle, which is built for 8,000 kg and was tested at 3,000 kg. Both main brakes locked.

```json
{"trailer": {"design_kg": 8000, "axles": [{
  "weight_kg": 3000,
  "design_kg": 8000,
  "left": {"drag_newtons": 100, "runs": [
    {"systems": ["main"],
     "readings": [{"bar": 1, "newtons": 3000}], "lock": {"bar": 3.2, "newtons": 9800}},
    {"systems": ["parking"], "readings": [{"bar": 0, "newtons": 9000}]}
  ]},
  "right": {"drag_newtons": 150, "runs": [
    {"systems": ["main"],
     "readings": [{"bar": 1, "newtons": 2900}], "lock": {"bar": 3.4, "newtons": 10100}},
    {"systems": ["parking"], "readings": [{"bar": 0, "newtons": 8800}]}
  ]}
}]}}
```

Build the command in this folder, and give it a set of limits and the sheet. **The
[example's limits](examples/limits.json) are for illustration, so supply those of your own
inspection.**

```sh
stet build
tmp/main examples/limits.json examples/small-trailer.json
```

It prints this report. The main brake gave too little force, but that doesn't yet show a defect. Its
wheels locked on an axle that's *light*, which under these limits is below 65% of its design weight.

```text
Verdict: RETEST WITH MORE LOAD

Brake            Strength          Efficiency   Counted  Required
trailer main     retest                 25.3%  19,900 N  35,316 N
trailer backup   pass (no wheels)        0.0%       0 N       0 N
trailer parking  pass                   22.6%  17,800 N  12,557 N

Wheels that need attention, worst first:
trailer axle 1 left
  retest: main brake locked at 9,800 N. Load this axle
trailer axle 1 right
  retest: main brake locked at 10,100 N. Load this axle
```

Add `--json` to get the report as JSON. The command exits with 0 for a pass or an advisory, 1 for a
fail, 3 for a retest, and 2 if it has no verdict, as when the input is refused. There's also a
[sheet for a truck and its trailer](examples/light-trailer.json), with
[its report](examples/light-trailer.txt).

## Get its load plan
Add `--plan` to learn what each axle should weigh for the retest.

```sh
tmp/main examples/limits.json examples/small-trailer.json --plan
```

The same report is then followed by this plan.

```text
Load plan:
trailer axle 1: load to 5,200 kg (add 2,200 kg)
trailer: add 2,200 kg in all
trailer main: forecast pass on locks, 34,494 N of 35,316 N
```

The last line forecasts the retest, with the force that's expected and then the force that's
required. Here the force would still be short, but the example's limits pass a system if more than
half of its wheels lock on axles that aren't light. **A forecast assumes that grip holds and the
brakes are sound.** It's no verdict, and changes none.

## Use it as a library
In your own project, run `stet add DIR workshop/brakes`, where DIR is this folder. Then
`brakes.judge` gives the report, and `brakes.plan` takes the same arguments and gives the load plan.
[brakes.stet](brakes.stet) lists all that the library offers.

```stet
import workshop/brakes { Limits, Sheet }

pub fn is_ready(sheet_json: Str, limits_json: Str) -> Bool {
  report = brakes.judge(Sheet.read(sheet_json), Limits.read(limits_json))
  report.verdict is :pass | :advisory
}
```

A sheet and its limits are checked as they're made. `read` fails and says where the mistake is, but
building a bad one directly in code panics.

## Write a sheet
Forces are whole newtons, weights are whole kilograms, and pressures are in bar, to two places. A
kilogram weighs 9.81 N.

- The sheet has a `truck`, a `trailer` or both.
- A vehicle has its `design_kg`, which is the weight that its brakes have to stop, and its `axles`
  from the front. For a semi-trailer, give the weight that its own axles are built to carry.
- An axle has its `weight_kg` as tested, its `design_kg`, and a `left` and a `right` wheel. Set
  `load_sensing` to true if a valve cuts its main brake when it's light. A valve holds back only a
  run that lists `main`.
- A wheel has its `drag_newtons` with the brakes released, and its `runs`.
- A run has the `systems` that it stands for (`main`, `backup`, `parking`), the `readings` at rising
  pressures while the wheel turned, and the `lock` if it locked.

Every wheel needs a run for the main brake, and can have at most one for each system. An axle needs
a parking run on both wheels or on neither, but a backup may act on one, as a diagonal circuit does.

Read both wheels of an axle at the same pressures, for as long as each one turns. For a spring
brake, give one reading at 0 bar. If one wheel locks and the other isn't read at that pressure, the
other's force there is estimated from its points on either side. The report says so, as
`is_estimate` in JSON.

A sheet is refused, with a message that names the figure, if:
- an axle's design weight is more than twice its vehicle's
- an axle's tested weight is more than twice its own design weight
- a reading, a lock or a drag is more than its whole axle's tested weight, or
- a vehicle's axles' design weights add up to less than its own, or to more than twice that. The
  message names the vehicle's `design_kg`, unless one of its axles has a figure that's refused.

A figure that's exactly on one of those limits is accepted. A refusal counts axles from 0, so
`trailer.axles[0]` is a report's `trailer axle 1`.

## Set the limits
None of these is built in. All but two are percentages, to one place. A *system* is `main`, `backup`
or `parking`.

- A system's `truck` and `trailer` give the strength that it needs. That's the sum of each wheel's
  highest force, against the vehicle's design weight. Use 0 for a system that isn't required.
- Its `imbalance` limits the difference across an axle at any pressure, against the stronger wheel.
- Its `least_effort` fails a wheel that doesn't lock and gives less, against its axle's tested
  weight. On a light axle, it's against the least weight that isn't light, unless a valve held the
  wheel back.
- `drag` limits a released wheel's force, against its axle's tested weight. On a light axle, too
  much is only a retest if it would be within the limit at the least weight that isn't light.
- Two wheels are compared once the stronger one gives `balance_from_newtons`.
- An axle is light if it weighs less than `light_below` of its design weight.
- `grip` is the most force that the rollers can take, against the weight on the wheel. It's used
  only for axles that were tested light.
- A locked wheel counts for at least `lockup.credit` of half its axle's design weight. The default
  is 0.
- A system passes on strength if more than `lockup.pass_above` of its wheels lock. The default of
  100 means never.
- A lock on a light axle earns those two only if `lockup.on_light_axles` is true. It's false by
  default.
- `block_kg` is the weight of one ballast block, a whole number from 1 to 4,294,967,295. It changes
  only the load plan, and the default is 1.

## Known gaps
The program follows its rules in each of these cases, but the answer may still mislead you. The next
two sections explain their terms.

- **Small slips on a sheet go unnoticed,** and can change the verdict. The refusals catch only gross
  ones, such as a vehicle's weight in tonnes. An axle that's missing or entered twice goes unnoticed
  too, if the total is still within their limits.
- **Some imbalances aren't judged.** A system's balance is judged only on an axle where both wheels
  have a run for it, and a wheel is judged only at pressures below its own lock. So a sheet can pass
  with one wheel's backup run left out, or with two very different forces that locked at one
  pressure.
- **A system that "could pass" may fail at every real load,** since a wheel's best takes no account
  of the load that other axles need.
- **A valve is an excuse only on a light axle.** If a vehicle has no room to fill an axle, and its
  valve still cuts the force at the planned weight, sound brakes can fail there.
- **A valve's axle is filled only if it has a "load sensing held" finding.** If its brakes were
  strong enough anyway, it has none. It's then listed only for another retest finding, such as drag,
  and is raised like any light axle.
- **A stopped wheel owes the least effort of a full test,** so a very early first lock can still
  fail it. Under the example's limits, an 8,000 kg axle fails if it's stopped below 2,551 N.
- **A plan isn't always the best load.** Where its forecast is `short`, the same load may be
  enough if it's shared differently between the axles.
- **No real roller data was used.** An estimated force is taken to lie on a straight line, and grip
  to stay the same under more load. Nothing here shows that real brakes and tyres behave that way.

## Fail or retest?
On a light axle, an imbalance that's past the fail limit only by estimate is a *guess*, and gets a
retest. It's no guess if the readings fail it, or if even the wheel's highest force is past that
limit against the opposite lock.

An axle *could take more load* if it's light, or if both it and its vehicle are under their design
weights.

On a light axle, a wheel is *stopped* if it didn't lock, no valve held it back, and its last reading
is at the very pressure where the opposite wheel locked in that system. A lock at 0 bar stops
nothing. **A sheet can't show whether that was full pressure, so the rule holds either way.** A
stopped wheel earns nothing from the lockup rule, and its balance, drag and least effort are judged
like those of any wheel that kept turning. In JSON, its `ending` is `stopped`, and its finding's
`kind` is `stopped_early`, with `system` and `newtons`.

A wheel's *best* is what it counts for now, unless it locked on an axle that could take more load,
or it was stopped or held back by a valve on a light one. Then its best is this, if it's more:
- On a light axle, the supplied `grip` or `lockup.credit`, whichever is more, at the axle's design
  weight.
- On any other, its highest force, times the most that its axle could weigh, over its tested weight,
  rounded up. That takes grip to stay the same. The most is the axle's design weight or, if it's
  less, its tested weight plus what the whole vehicle lacks of its design weight.

A system *could pass* if it would meet its limit, or pass on locks, with every wheel at its best. A
wheel that locked, or was stopped or held back, *needs load* if its axle is light, or if its axle
could take more load and its system could pass.

A system that's short of force fails if none of its wheels needs load. It also fails if it couldn't
pass and one of the others is under its share, even at its best. Otherwise it's a retest. A fail
anywhere outranks a retest. A best never counts towards efficiency or a pass.

## How a load plan is made
Each vehicle is planned separately. The plan lists each axle that has a wheel with a retest finding,
even if the sheet fails. If there's no such axle, it says `Load plan: none needed`.

1. Each listed axle that's light is raised to the least weight that isn't. If that leaves the
   vehicle over its design weight, the plan says by how much. Then move load, or test one axle at a
   time.
2. Axles are then topped up, as if a kilogram at a time. One qualifies if it's under its design
   weight, and has a wheel that needs load in a system whose forecast isn't yet a pass, by force or
   on locks. One with a "load sensing held" finding qualifies until it's at its design weight,
   whatever the forecasts say, and even if that system fails. Each kilogram goes to the one at the
   lowest share of its design weight, or the frontmost on a tie. It stops when none qualifies, or
   the vehicle is at its design weight.
3. What each axle gains is then rounded up to whole blocks of `block_kg`, from the front. The
   planned weights, the total and the forecasts go by the rounded gains. **A gain isn't rounded if
   that would leave its axle or its vehicle over its design weight.** It then stays as it was, and
   its line ends like this: `The last 248 kg is part of a block, as a whole one would overload`.

Only a system whose strength is a retest has a *forecast*. Each wheel that needs load in it is taken
to lock, and to earn what the lockup rule gives on an axle that isn't light. If it locked before,
its highest force grows in proportion to its axle's weight. If it was stopped or held back, it gives
the supplied `grip` on half the planned weight, or its highest force if that's more. Other wheels
count as they did. The outcome is the first that fits: `pass` at the advised strength, `pass on
locks`, `advisory` at the required strength, or `short`. A retest stays a retest, even if its
forecast is `short`.

With `--plan` and `--json`, the report gains a `plan` field, which is shown here for the small
trailer. Its `vehicles` is empty if none is needed, axles are numbered from 1, and `over_kg` is 0
unless the vehicle is left over its design weight. An axle's `part_kg` is what's left of its gain
after whole blocks, or 0.

```json
{"vehicles": [{
  "vehicle": "trailer",
  "axles": [{"axle": 1, "planned_kg": 5200, "add_kg": 2200, "part_kg": 0}],
  "add_kg": 2200,
  "over_kg": 0,
  "forecasts": [
    {"system": "main", "outcome": "pass_on_locks", "newtons": 34494, "required_newtons": 35316}
  ]
}]}
```

## What's proved
The compiler proves these of `brakes.judge` and `brakes.plan`, for every sheet and set of limits.
The proofs start at a `Sheet` and `Limits`, and stop at the `Report` or the `Plan`.

### The sheet
- No sheet has a figure past the limits under "Write a sheet", since every sheet is checked as
  it's made. That check refuses nothing that's within them.
- No axle has a main or a parking run on just one wheel, which is checked in the same way.
- Judging a sheet or planning its load doesn't panic, unless a vehicle's total force or weight is
  too large to hold. The proof leaves those totals out. By arithmetic, a sheet's limits keep them
  far below that.

### The verdict
- A sheet gets a pass, with no advisory, exactly when all of these hold:
  - Each system has the advised strength, or passes on locks.
  - Each wheel gives the least effort, and is within the advisory limits for balance and drag.
  - Each axle's two main brakes could be compared.
- It fails exactly when one of these holds. So nothing on another axle excuses an imbalance, and a
  retest hides none of them.
  - A wheel is out of balance past the fail limit, and that isn't a guess.
  - A wheel keeps turning below the least effort.
  - A wheel drags past the fail limit. On a light axle, that's the limit at the least weight that
    isn't light.
  - A system fails on strength.
- On a light axle with no valve, a wheel fails for balance, effort or drag if the same readings
  would fail it at the least weight that isn't light. That leaves out only a guess.
- A wheel that drags past the limit means a retest or a fail, and so does a guessed imbalance.
- A sheet is never retested if each vehicle is fully loaded. That's when each of its axles is at its
  design weight, or the whole vehicle is and no axle is light.
- A sheet is retested only if an axle that's under its design weight has a lock, a valve or drag.
- A wheel on an axle that isn't light is named for a retest only over the strength of a system that
  could pass.
- A wheel that keeps turning past the pressure at which the opposite one locked fails, if all of its
  forces are out of balance with that lock. That leaves out a lock at 0 bar.

### Strength
- A system's force is the sum of one figure for each wheel that it acts on: the wheel's highest
  force, or its lockup credit if it earned one and that's more.
- A system's strength gets a pass or an advisory exactly when that force meets the limit or the
  lockup rule passes it. Otherwise it fails or is retested, exactly as "Fail or retest?" says.
- A system doesn't fail on strength if it could pass, or if all of its wheels locked on light axles.
  One that couldn't pass fails if its vehicle has no light axle.

### The wheels
- A wheel is named for each thing that the rules find wrong with it, with the right system and
  verdict, and for nothing else. That includes the wheel that's out of balance or drags, and the
  wheels that need load in a system that fails.
- A wheel that locked under a system is never called weak in it. Nor is one that was stopped, though
  it can fail for too little effort.
- No wheel is listed twice, and none comes after a wheel with a better verdict. Any verdict but a
  pass has its reason in the report.

### The load plan
- It lists each axle that has a retest finding, once, and no other. They're in order from the front,
  with the truck's first.
- No listed axle is light or weighs less than it was tested at. One that gains load ends within its
  design weight.
- What it adds, to each axle and in all, agrees with those weights, and so does what a vehicle is
  over by. If a vehicle is left over its design weight, no axle gains more than step 1 gives it.
- Each gain is whole blocks, unless rounding it up would leave its axle or its vehicle, as planned,
  over its design weight. `part_kg` is what's left over.
- An axle with a "load sensing held" finding is planned to its design weight, unless its vehicle,
  as planned, is at or over its own.
- Any other gets no more blocks than it takes not to be light, unless a lock cut it short in a
  system that's retested. If the axle wasn't light, that system could pass.
- A listed vehicle has a forecast for each system whose strength is a retest, and for no other.
- A forecast says `pass` or `pass on locks` unless there's no more room. That's when the vehicle is
  at or over its design weight, or each axle that needs load for that system is at its own. That the
  forecast is right for the listed weights is only tested.

## What's only tested
- Whole reports are compared with a plain model, as every limit varies. That checks the figures in a
  finding, whether it's marked as an estimate, and that it isn't repeated. It checks a system's
  efficiency, required and advised forces, list of wheels and "pass on locks". It also checks the
  order of systems, of wheels with the same verdict, and of one wheel's findings.
- Whole plans are compared with a model that adds a kilogram at a time. That checks that topping up
  goes to the lowest share first and stops as soon as it can, and checks each forecast's figures,
  exact outcome and order.
- Plans in blocks are compared with that model, and with the plans without them. That checks that
  blocks change no report and make no axle's planned weight less, and that rounding adds less than a
  block and goes from the front.
- Trucks of known condition are run on simulated rollers, to check that the rules tell real defects
  from too little load. Some of those tests stop at the first lock. Their valves only cut the force
  on a light axle, except where a plan is followed.
- Simulated rollers also check that an imbalance is found whichever pressures were read, if the
  weaker wheel outlasts the other's lock.
- Tests cover reading JSON, which figure a refusal names, and that a complete sheet is accepted and
  gets a report. The built program judges 2.2 million axles, and plans for the largest weights on
  50,000 axles.
- Tests cover the words and JSON of a report and a plan, the command's exit codes, and use from
  another project. They check that `--plan` changes neither the report nor the exit code, and that
  the small trailer gets the answers that are shown on this page.

## Find your way in the code
Start at `judge` in [src/brakes.stet](src/brakes.stet), whose claims are the exact rules, and at
[src/guarantees.stet](src/guarantees.stet), which states what follows from them. The load plan
starts in [src/plan.stet](src/plan.stet). A `_rules` file says what the claims mean, and a `_proofs`
file holds lemmas. [NOTES.md](NOTES.md) has the rules that must always hold, and the finer ones.

Run `stet prove --thorough` and `stet test --thorough --scripts` before you commit a change.
