# Reviews

## 2027-01-09, at 6c73852: no bug found

### What was tried
- 10,000 random sheets, with varied lockup rules, `grip`, `light_below` and `block_kg`. Each plan,
  in words and in JSON, matched a new model written from the tickets and README.md. Neither `--plan`
  nor `block_kg` changed a JSON report or an exit code.
- Odd input: repeated and misspelled fields, nulls, fractions, exponents, numbers out of range, a
  byte-order mark, UTF-16, and files that were cut short, doubled, nested or swapped. Each was read
  rightly or refused with exit 2. A report that can't be written exits with 2 as well.
- The largest and smallest weights, 200,000 axles with and without ties, and 200,000 readings in a
  run. None panicked, and the slowest took under 3 s.
- A caller in another project, with a sheet, limits, a report and a plan written as JSON and read back.
- Following a plan at the same grip, and each gap that README.md or NOTES.md names.

### For the owner to decide
The program does what README.md or NOTES.md says in each of these, but each could hurt a user.

They use the example's limits, and "no lockup rule" means `"lockup": {}`. Wheels drag 100 N, and an
axle's two are alike unless it says otherwise. A main brake reads 3,000 N at 1 bar, and then *locks*
at 4 bar or *gives* its force at 6 bar. A trailer's axles are built for 8,000 kg, with parking brakes
that read 9,000 N. The truck is built for 18,000 kg, with axles for 7,100 and 11,500 kg and rear
spring brakes that read 26,000 N.

1. **A plan can ask for part of a block, and not say so.** This is NOTES.md's first open question. A
   24,000 kg trailer has three axles that weigh 1,600 kg and lock at 4,000 N. With no lockup rule and
   1,000 kg blocks, each gets `load to 7,848 kg (add 6,248 kg)`. A mechanic who rounds that up puts
   each axle 600 kg over its design weight. One who rounds down gets an advisory, where the forecast
   was a pass. Should the line say that the last block doesn't fit?
2. **A dead parking brake passes if its run is left out.** An 8,000 kg trailer weighs that, and its
   main brakes give 22,000 N. Its left parking brake reads 15,000 N, and the right has no parking
   run. It gets PASS, with no wheel named. With the right entered as 0 N, it fails. Should a parking
   brake on one side of an axle be refused, or get an advisory?
3. **Following a plan can fail a vehicle that another load would get through.** Topping up goes by
   design weight, and not by where the load helps.
   - A 14,000 kg trailer has two axles that weigh 6,000 kg, and lock at 9,000 N and 17,000 N. With no
     lockup rule, the plan is 7,000 kg each, with a `short` forecast. At the same grip, that load
     fails. With all 2,000 kg on axle 2, it gets an advisory.
   - The load may do nothing at all, which sits badly with NOTES.md's rule 8. Take
     `"lockup": {"credit": 40}`, a 15,000 kg trailer, and locks at 9,000 N and 13,500 N. Axle 1 gets
     "Load this axle" and 1,500 kg, though its wheels count for their 15,696 N credit at any weight
     that it can take. That plan fails too, and 8,000 kg on axle 2 alone gets an advisory.
4. **A backup circuit behind a valve is called weak if it has its own run.** The truck's front weighs
   7,000 kg and gives 20,000 N. Its rear has load sensing, weighs 3,000 kg, and gives 9,000 N for
   main and for backup. As one run for both, it's a retest. As two runs with those same readings, it
   fails with `backup brake is weak`. README.md doesn't say that only a run which lists `main` counts
   as held back. Should a sheet be able to say that the valve cuts its backup too?
5. **A vehicle may weigh three times its design weight.** The truck's axles weigh 7,000 and
   11,000 kg, and give 8,000 and 12,000 N. It fails at 22.6%. With the vehicle's `design_kg` typed as
   6000, it gets PASS at 67.9%. README.md warns of smaller slips. Should a vehicle's tested weight be
   held to twice its design weight, as an axle's is?

The owner has already ruled on these three. They're here to show how far the rulings reach.
- Two locks at one pressure aren't compared. A full 8,000 kg trailer whose main brakes lock at
  25,000 N and 4,000 N gets PASS, with no wheel named. So does one whose parking brakes lock at
  26,000 N and 4,000 N.
- A lock at any force earns what the lockup rule gives. If all of that trailer's brakes lock at 0 N,
  it passes on locks at 0.0%, with advisories and exit 0.
- Each axle's best takes all that its vehicle lacks. A 15,001 kg trailer has two axles that weigh
  7,000 kg and lock at 15,000 N. With no lockup rule it's a retest, though no load within its design
  weight could pass it at that grip. Only `--plan` shows that, as `short`.
