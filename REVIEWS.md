# Reviews

## 2027-01-08, at 0c17e3a
I called the package from programs outside the project, on some thousands of integrals with known answers. A run *misleads* if it says `:agree` and is over five standard errors from the truth. Counts are for `random.new(seed)` with seeds 1 to 100, a budget of 100,000, the default options and sides from 0 to 1, unless others are given. B(c, w, r) is the normal density with centre c and standard deviation w on every axis, and every correlation r, as in bench/peaks.stet.

**Tried, with nothing found:**
- Decays, bells, uncorrelated named bells and edges on a face, with random budgets, rounds and wanted errors. Grids reused for a shifted bell, and saved as JSON and bytes.
- Peak widths from 5e-324 to 1.7e308, sides from 1e-320 to 1e308, 5,000 learning rounds, 400 peaks, and 1,000 dimensions. Nothing panicked or hung.
- Wanted errors from 5e-324 to 1e308, and 200,000 tiny rounds, which take no longer with one. In 150 random jobs, of which 54 stopped early, the numbers and the learned peaks were those of a run with that many rounds.

### Bugs, worst first
**1. A correlated peak that's named exactly is lost beside another, and the run agrees on half the integral.**
- Input: `integrate_with_peaks` on B(0.3, 0.03, 0.999) + B(0.7, 0.03, 0) in eight dimensions. Name both, at 0.3 and 0.7 on every axis, with widths of 0.03.
- Right answer: 2, since each is a density that lies ten widths inside the box, or else a verdict other than `:agree`. Rule 6 in NOTES.md allows five misleading runs in a hundred on correlated peaks and on bells that were all named. README.md says to name a strongly correlated peak, and that a run which saw one poorly gets `:too_few_hits`.
- It did: 96 runs mislead. Seed 1 gives 0.9983 ± 0.0032 and `:agree`, and `peaks()` looks right for both. With a wanted error of 0.01, all 100 mislead, and seed 1 stops at 60,000 calls with `met_wanted_error`.
- Also: 98 mislead in four dimensions with r = 0.9999. With r = 0.99 and a budget of 10,000, 46 do in eight dimensions and 93 in twelve.
- The first peak alone, with the same two names, comes out right in 98 runs. So does the sum at a budget of a million, in 99.

**2. A function that's steep at a corner of the box agrees on too low an answer, and a wanted error can make that far likelier.**
- Input: `integrate` on (x + y)^-1.8 over the unit square.
- Right answer: (2 - 2^0.2) / 0.16 = 5.32064, or a verdict other than `:agree`. Summed over y, it's an edge like x^-0.8, which rules 6 and 11 cover. It has no background, cut or spike inside the box. And README.md's advice for a spike, to split the box there, makes just such corners.
- It did: 25 runs mislead (202 of seeds 101 to 1,100). Seed 2 gives 5.2395 ± 0.0093. At a budget of 10,000, 41 do.
- (x + y)^-1.9 is 10.3136, and no run agrees with no wanted error. With one of 0.01, 26 agree and all of them mislead. Seed 1 stops after three rounds with 9.702 ± 0.070, which is 6% low.
- Also: 39 mislead on (x² + y²)^-0.925, which is 10.6475. And 26 do on (x + y + z)^-2.75, which is 2.28100, even at a budget of a million.

**3. Correlated peaks mislead too often with few measuring rounds, or with no stratification.** The right answer is 1 in each row, or a verdict other than `:agree`. Rule 6 allows 50 misleading runs in 1,000, and makes no exception for these options. No peak is named, and the seeds are 101 to 1,100.

| Function | Sides | Options | Misleading | For example |
|-|-|-|-:|-|
| B(0, 1, 0.99) in three dimensions | -6 to 6 | `max_cells: 1` | 141 | Seed 103: 0.644 ± 0.017 |
| B(0, 1, 0.9999) in two | -100 to 100 | `measuring_rounds: 5` | 129 | Seed 110: 0.907 ± 0.014 |
| B(0, 1, 0.999) in two | -100 to 100 | `measuring_rounds: 2`, and a budget of 20,000 | 100 | Seed 105: 0.853 ± 0.028 |

**4. A plain step misleads a little too often in two or three measuring rounds.**
- Input: 1 where x < 0.93 and 0 elsewhere, on the unit interval, with `measuring_rounds: 2`.
- Right answer: 0.93. README.md says that steps mislead in at most five runs of a hundred, also with other numbers of rounds.
- It did: 65 of seeds 1 to 1,000 mislead. Seed 10 gives 0.929945 ± 0.000006. A step at 0.3137 misleads in 29 of 400 at a budget of 30,000, with two rounds or three.

### Known gaps, for the owner to decide
README.md names each of these, and I saw each give `:agree` on a wrong answer.

| Case | Misleading | How wrong |
|-|-:|-|
| Two named bells of width 0.03 in six dimensions, run again from `Grid.from_edges(grid.edges())`, which drops the peaks without a word | 97 | Half is lost |
| B(0, 1, 0.9) in eight dimensions from -6 to 6, on a flat background that also holds 1 | 83 | Half is lost |
| B(0.3, 0.05, 0) + B(0.7, 0.05, 0) in six dimensions, with neither named | 58 | Half is lost |
| B(0.3, 0.05, 0), named, + B(0.7, 0.01, 0) in four dimensions | 35 | Half is lost |
| x^-0.9 where y + z + w < 1 | 13 | 6% low |
| \|x\|^-0.8 with x from -1 to 1, in two dimensions, with a wanted error of 0.01. With none it's 2 | 11 | 0.5% low |
| exp(-50000x) with no learning, on a grid with edges every 0.000005 up to 0.000095, and then 1 | 39 | 0.8% low |
| 10,000 + x^-0.9 in two dimensions | 37 | 0.03% low |
| A step at 0.99999 | 48 | 0.001% high, with an error of 5e-15 |

## 2027-01-08, at 1df97e1
A second look, where the review above didn't go, and with its terms and defaults. The code is the same, so its four bugs are still open.

**Tried, with nothing found:**
- About 900 random bells, decays and cusps in up to 20 dimensions, with a width for each axis. About 600 random sets of named bells in up to 24, with unequal and negative masses, rough names and backgrounds. One set, of three nested bells, misled in 4 runs of 40.
- Boxes up to 1e9 times as wide as the function, Lorentzians, balls, simplexes, shells, waves, kinks, and products and sums of edges. Edges up to x^-0.8 under ten other cuts.
- Grids without peaks, reused for a bell that's from a tenth to ten times as wide.
- Negating and scaling the function, stretching the box, a function that calls the package, a cancel in a measuring round, and a saved grid's JSON cut short at every byte.
- A budget of 2^63 - 1 with a wanted error, and 10,000 rounds with one. Checking after each round made the worst such run four times as slow. A program that imports the package passes `stet prove`.

### Bugs, worst first
**5. A flat background under one plain bell is left out, and the run agrees.**
- Input: `integrate` on 0.1 + B(0.37, 0.05, 0) in six dimensions.
- Right answer: 1.1, since the bell is a density that lies seven widths inside the box, or else a verdict other than `:agree`. README.md warns that a background can hide a peak or an edge, but not that a peak can hide the background. Rule 6 stops at what the points didn't show, and they showed this: with seed 3, 2,054 measuring points fell where the bell is under a hundredth of the background.
- It did: 54 runs mislead (529 of seeds 101 to 1,100), and only 3 agree rightly. Seed 3 gives 1.0080 ± 0.0030, which is 8% low and 30 errors away. With a wanted error of 0.01, 76 mislead, and seed 2 stops at 60,000 calls with 1.0119 ± 0.0047 and `met_wanted_error`.
- Also: 74 mislead with a background of 0.05, and 48 at a budget of 30,000. So do 52 on 0.1 + 20^6 exp(-20 × the sum of the coordinates), which is 1.1 as well.
- A wide bell under a narrow one is lost too. B(0.5, 0.03, 0) + 0.1 B(0.5, 0.12, 0) in eight dimensions is 1.09998. It misleads in 8 runs, and in 49 with a wanted error of 0.01, where seed 2 gives 1.0236 ± 0.0056.
- With the bell of the first input named, 99 runs agree and none misleads. At a budget of 300,000, none agrees.

**6. A steep edge that varies smoothly along its face agrees on too low an answer.**
- Input: `integrate` on x^-0.9 × exp(-50 (y - z)²) over the unit cube.
- Right answer: 2.30663, which is 10 times the integral of the second factor, or a verdict other than `:agree`. Rule 6 allows five misleading runs in a hundred on steep edges. It excepts x^-0.9 under a cut or a large background, and this has neither: it's never 0, and has no jump.
- It did: 23 runs mislead (180 of seeds 101 to 1,100), of 27 that agree. Seed 9 gives 2.212 ± 0.010, which is 4% low. With a wanted error of 0.01, 32 mislead. At a budget of 10,000, 30 do, and they're typically 15% low.
- Also: x^(-0.9y) over the unit square is ln(10) / 0.9 = 2.55843. It misleads in 11 runs (129 of seeds 101 to 1,100), and in 22 with a wanted error of 0.01. Seed 3 gives 2.5377 ± 0.0040 with none.

### Known gaps, for the owner to decide
Each may fall under rule 6's "what the points didn't show", but README.md wouldn't lead a user to expect it. I saw each give `:agree` on a wrong answer.

| Case | Misleading | How wrong |
|-|-:|-|
| A grid is learned for B(0.3, 0.01, 0) + B(0.7, 0.01, 0) in six dimensions, with both named. It's reused with no learning and a budget of 20,000, after the second bell has moved to 0.74. With ten learning rounds, none misleads | 98 | Half is lost |
| The same, where the second bell has become B(0.72, 0.005, 0) | 93 | Half is lost |
| In twelve dimensions, B(0.3, 0.03, 0), named exactly, and a bump that's 0 outside a ball: max(0, 1 - 100 r²)² / 4.7688e-14, where r is the distance from 0.7 on every axis. Its width is 0.0236, and it's named at 0.747 with widths of 0.047, as roughly as bench/peaks.stet names bells | 39 | Half is lost |
| The same, at a budget of 20,000 | 85 | Half is lost |
| 1, plus x^-0.8 where y < 0.05, in two dimensions at a budget of 10,000 | 13 | 2% low |
| x^-0.5 + 0.001 x^-0.9 in two dimensions | 11 | 0.1% low |
