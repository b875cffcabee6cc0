# Reviews

The owner has since ruled on every case below. These were changed: the first review's 1, 2 and 5,
and the second's 1, 2 and 3. The rest stay as they are. README.md has today's rules.

## 2027-01-09, at 6c73852: no bug found

### What was tried
- 10,000 random sheets, with varied lockup rules, `grip`, `light_below` and `block_kg`. Each plan,
  in words and in JSON, matched a new model written from the tickets and README.md. Neither `--plan`
  nor `block_kg` changed a JSON report or an exit code.
- Odd input: repeated and misspelled fields, nulls, fractions, exponents, numbers out of range, a
  byte-order mark, UTF-16, and files that were cut short, doubled, nested or swapped. Each was read
  rightly or refused with exit 2. A report that can't be written exits with 2 as well.
- The largest and smallest weights, 200,000 axles with and without ties, and 200,000 readings in a
  run. None panicked, and the slowest took under 3 s.
- A caller in another project, with a sheet, limits, a report and a plan written as JSON and read back.
- Following a plan at the same grip, and each gap that README.md or NOTES.md names.

### For the owner to decide
The program does what README.md or NOTES.md says in each of these, but each could hurt a user.

They use the example's limits, and "no lockup rule" means `"lockup": {}`. Wheels drag 100 N, and an
axle's two are alike unless it says otherwise. A main brake reads 3,000 N at 1 bar, and then *locks*
at 4 bar or *gives* its force at 6 bar. A trailer's axles are built for 8,000 kg, with parking brakes
that read 9,000 N. The truck is built for 18,000 kg, with axles for 7,100 and 11,500 kg and rear
spring brakes that read 26,000 N.

1. **A plan can ask for part of a block, and not say so.** This is NOTES.md's first open question. A
   24,000 kg trailer has three axles that weigh 1,600 kg and lock at 4,000 N. With no lockup rule and
   1,000 kg blocks, each gets `load to 7,848 kg (add 6,248 kg)`. A mechanic who rounds that up puts
   each axle 600 kg over its design weight. One who rounds down gets an advisory, where the forecast
   was a pass. Should the line say that the last block doesn't fit?
2. **A dead parking brake passes if its run is left out.** An 8,000 kg trailer weighs that, and its
   main brakes give 22,000 N. Its left parking brake reads 15,000 N, and the right has no parking
   run. It gets PASS, with no wheel named. With the right entered as 0 N, it fails. Should a parking
   brake on one side of an axle be refused, or get an advisory?
3. **Following a plan can fail a vehicle that another load would get through.** Topping up goes by
   design weight, and not by where the load helps.
   - A 14,000 kg trailer has two axles that weigh 6,000 kg, and lock at 9,000 N and 17,000 N. With no
     lockup rule, the plan is 7,000 kg each, with a `short` forecast. At the same grip, that load
     fails. With all 2,000 kg on axle 2, it gets an advisory.
   - The load may do nothing at all, which sits badly with NOTES.md's rule 8. Take
     `"lockup": {"credit": 40}`, a 15,000 kg trailer, and locks at 9,000 N and 13,500 N. Axle 1 gets
     "Load this axle" and 1,500 kg, though its wheels count for their 15,696 N credit at any weight
     that it can take. That plan fails too, and 8,000 kg on axle 2 alone gets an advisory.
4. **A backup circuit behind a valve is called weak if it has its own run.** The truck's front weighs
   7,000 kg and gives 20,000 N. Its rear has load sensing, weighs 3,000 kg, and gives 9,000 N for
   main and for backup. As one run for both, it's a retest. As two runs with those same readings, it
   fails with `backup brake is weak`. README.md doesn't say that only a run which lists `main` counts
   as held back. Should a sheet be able to say that the valve cuts its backup too?
5. **A vehicle may weigh three times its design weight.** The truck's axles weigh 7,000 and
   11,000 kg, and give 8,000 and 12,000 N. It fails at 22.6%. With the vehicle's `design_kg` typed as
   6000, it gets PASS at 67.9%. README.md warns of smaller slips. Should a vehicle's tested weight be
   held to twice its design weight, as an axle's is?

The owner has already ruled on these three. They're here to show how far the rulings reach.
- Two locks at one pressure aren't compared. A full 8,000 kg trailer whose main brakes lock at
  25,000 N and 4,000 N gets PASS, with no wheel named. So does one whose parking brakes lock at
  26,000 N and 4,000 N.
- A lock at any force earns what the lockup rule gives. If all of that trailer's brakes lock at 0 N,
  it passes on locks at 0.0%, with advisories and exit 0.
- Each axle's best takes all that its vehicle lacks. A 15,001 kg trailer has two axles that weigh
  7,000 kg and lock at 15,000 N. With no lockup rule it's a retest, though no load within its design
  weight could pass it at that grip. Only `--plan` shows that, as `short`.

## 2027-01-09, second review, at 24afe23: no bug found

### What was tried
The first review checked plans, so this one looked at the verdicts and their words.
- 20,000 random sheets, with every limit that a verdict uses varied. Each report's lines, figures,
  order of wheels and exit code matched a new model in exact fractions, written after reading the
  notes and the code. Most of the sheets failed, and about 2,800 didn't.
- Each of those again, with its sides swapped, its axles and runs reversed, and each system listed
  twice in its run. The table and the findings stayed the same.
- 12,000 simulated trailers of known condition, each tested at part load and at full load, with its
  plans followed to a final verdict. None that got through at full load failed at less, unless its
  grip beat the supplied figure or its valve still cut the force on an axle that wasn't light.
- Files reached through links, pipes that stall, a FIFO, odd file names and flags, and a report piped
  back in as a sheet. Pressures with hundreds of digits or huge exponents. Each was read rightly or
  refused with exit 2.
- A caller that edits a sheet after reading it. An edit that makes it bad panics, as README.md says.

### For the owner to decide
The program follows README.md's rules in each of these. They use the first review's limits, wheels
and trailers.

1. **An empty trailer fails as weak if the test stops at the first lock.** This is the nearest to a
   bug, since NOTES.md's rule 5 says that too little load is never blamed on the brakes. An 8,000 kg
   trailer weighs 1,600 kg. At 2 bar its left main brake locks at 5,200 N, and its right reads
   5,200 N, still turning. The mechanic stops there, and the sheet is accepted. It gets FAIL, with
   `main brake is weak: 5,200 N, where its share is 17,658 N` for the right wheel. With a lock on the
   right at 2.01 bar, it's a retest. README.md says to read each wheel for as long as it turns, but
   nothing checks that a run reached full pressure. Should the limits give that pressure, so that a
   run which stops short of it without a lock is refused?
2. **Following a plan can fail sound brakes behind a valve.** An 8,000 kg trailer has load sensing
   that cuts its force in proportion to its load. Full, it gives 22,000 N and passes at 56.0%. At
   2,000 kg it gives 5,500 N, and the plan is `load to 5,200 kg`, with `forecast pass on locks`. At
   5,200 kg it gives 14,300 N, and gets FAIL with both brakes weak. At 5,199 kg it's still a retest.
   You've ruled that a valve counts only on a light axle, but the plan then picks the very weight at
   which that's hardest on the brakes. Should an axle with a valve be planned to its design weight?
3. **An axle that's left out, or entered twice, can turn a fail into a pass.** Nothing compares the
   sum of the axles' design weights with the vehicle's. Should a sheet be refused if they can't carry
   it, or could carry far more?
   - A full 24,000 kg trailer's first axle locks at 24,000 N, and has the only parking brakes, which
     read 22,000 N. Its other two give 8,000 N, and it fails. With those two left off the sheet, it
     gets PASS, on locks, at 20.3%.
   - A full 16,000 kg trailer's two axles give 14,000 N, and it fails at 35.6%. With one entered
     twice, it gets PASS at 53.5%.
4. **A brake that loses all of its force at full pressure passes.** A full 8,000 kg trailer's main
   brakes both read 3,000 N at 1 bar, 22,000 N at 3 bar and 0 N at 6 bar, still turning. It gets
   PASS, with no wheel named, since only the highest force counts. Should a large fall be named?
5. **A full trailer can be told to overload.** A 5,000 kg trailer has one axle, built for 8,000 kg.
   It weighs 5,000 kg and locks at 10,000 N. That axle is light at every legal load, so it's a
   retest. The plan adds 200 kg, and says `Move load, or test one axle at a time`, which one axle
   can't do. Should "light" go by the vehicle's design weight, where that's less than the axle's?
6. **A refusal counts axles from 0, and a report from 1.** If the second axle's weight is typed as
   80000, the message names `trailer.axles[1].weight_kg`. A mechanic may look at axle 1.

Two more show how far the written rules reach.
- A light axle's best goes by the supplied `grip`, even where its own locks show more. A 16,000 kg
  trailer's first axle is full and gives 7,500 N. Its second weighs 2,000 kg and locks at 7,850 N,
  which is 80% grip. It fails. Full, at that grip, it locks at 31,400 N and gets an advisory.
- Only `Sheet.read` refuses an unknown field. A caller that uses `json.decode<Sheet>`, with the
  example trailer's main locks spelled `lok`, gets a fail where the sheet is a retest.
