# Notes

## Rules that must always hold
1. My function is never called more often than my budget allows.
2. No part of my box is ever given up on: it always has some chance of being sampled.
3. What was seen while the grid was being learned never counts in my answer.
4. If my function gives NaN or an infinity, it isn't called again, and I'm told the point.
5. My function is only called inside my box.
6. I'm told when the rounds disagree, and when the verdict is `:agree` the standard error is honest, as far as a sample can show. At most five runs in a hundred agree while over five errors from the truth, with or without a wanted error, on correlated peaks, steep edges, steep corners, steps, a bell or decay over a flat background, and several separate bells if I named them all. That includes a correlated peak that I named exactly, also beside another or on a flat background, and edges up to x^-0.8 under a cut on the other axes. It stops at these, for which README.md has the figures:
   - What the points didn't show: a peak that they never or hardly came near, as under a background, a lost one of several separate peaks that I didn't name, a named bump that every point missed, a tail that too few of them reached, a jump beyond the last of them, and the tip of a spike inside the box.
   - A peak that I didn't name, with correlations of 0.99 or more, in a far wider box or with fewer measuring rounds or cells than the default.
   - A thin ridge that I named only roughly, or whose correlations are over 1 - 1e-8. Also one that both has correlations over 0.9999 and is under a millionth of its side across, which is its width times the square root of 1 - r.
   - A peak that has moved since its grid was learned, if the run doesn't learn again.
   - An edge steeper than x^-0.8 under a cut, or that varies along its face.
   - A faint edge or corner beside something larger, such as a large background.
   - A background that isn't flat, such as a wide bell under a narrow one.
7. On a plain decay or bell, at most five runs in a hundred agree while over five errors from the truth, however small my budget or my rounds, and also when their grid is reused. A coarse grid that an earlier version saved is the one exception, and README.md gives that limit.
8. A steep edge is judged alike at every face of my box.
9. A peak that I named is never dropped, whatever was seen while learning, and also when its grid is saved or reused. Every round spends at least a twentieth of its points, split evenly and rounded down, around the peaks just as I named them, and at least one on each. The box as a whole keeps at least a tenth.
10. Naming peaks, rightly or wrongly, never changes which integral is estimated, however narrow they are and wherever they lie. Every rule above also holds with peaks.
11. A run that stops early has the verdict `:agree`, and a standard error within what I wanted. Every rule above also holds with a wanted error.
12. A run that stops early gives just the numbers and the grid that the same seed gives with no wanted error, when it has that many measuring rounds of the same size.
13. Within README.md's limits, naming a spike at its tip doesn't make my run fail, even if my formula rounds to infinity or NaN within about 1e-8 of the tip.

## Other rules
- The random numbers come from a `random.Rng`, which the run advances. A seed repeats a run exactly.
- The consistency score is the chance, from 0 to 1, that rounds with honest errors would differ as much as these did (the tail of chi-squared).
- The grid doesn't change in the rounds that count, and nor do its peaks or their shares of the points. The sharing of points among cells does go on adapting.
- A box with a flat, reversed or infinite side is refused.
- The box is checked first, then the peaks, then the budget, all before the function is first called.
- What's left of the budget after it's split evenly among the rounds isn't spent.
- A wanted error is a share of the integral's absolute value. It's met when the verdict is `:agree` and the standard error is at most that share, so an integral of 0 never meets it.
- From the second measuring round on, a run stops after a round that meets its wanted error, unless the rounds agree only narrowly. README.md says when that is. A run that doesn't stop ends just as it would with no wanted error, even if that's in a failure.
- A round's standard error is never less than 64 epsilons of the size of what it added up, which allows for rounding.
- A round's error also allows for a jump between two cells in a row. Their gap is how far apart their means are, less the root of twice their summed squared deviations. The largest gap for each point of the two cells, times a cell's volume, is added in quadrature.
- So is a step between their heights, the function's own values, where that gives more. The step is the gap between the two cells' heights, less the range of each, over the largest size among them. It's multiplied by the larger size of the two means and by a cell's volume, and divided by twice the points of the cell that has fewer.
- With under 10,000 measuring points, the tail index uses only as many of the largest values as the square root of their number. Zeros are never among them, and a run with fewer than two values that aren't zero can't agree.
- A face is passed over if more than half of its nearest points gave 0, or fewer than three didn't. If nearly all lie on one float, the edge is taken to be as steep as x^-0.99, and no edge is taken to be steeper.
- The rule on floats also refuses a smooth function on a side with fewer floats than measuring points, although its answer is usually right.
- Learning gives each axis one bin for every ten points in a round, from 25 to 1,000. A grid that's passed in keeps its bins if it has more.
- Learning may spend six of an axis's bins, or 2% of them if that's more, on splitting bins that are much wider than a neighbor.
- A learning round that sees only zeros leaves the grid as it was.
- Only the grid, with its peaks, carries over to `integrate_from`. Which cells are noisy is learned again in each run.
- A grid's edges may repeat. A bin of no width adds nothing to the integral.
- An integral that's too small for an F64 comes out as 0, with the verdict `:too_few_hits`. Any other has a standard error of at least 5e-324, the smallest F64 above 0.
- Where the integral of |f| is too large for an F64, the verdict takes it to be the largest F64, which can only refuse more runs.
- Points around a peak follow a logistic distribution on each axis, cut off at the box's faces, whose standard deviation before the cut is the peak's width. But that's never less than 16 epsilons of the coordinate's size, plus 16 times 5e-324.
- Each round samples the peaks as named, then the peaks as learned, and then the box. A peak has at least two points as named and two as learned, counting its scout.
- Before any learning, half of a round's spare points go to the box, and half evenly to the peaks. Learning always leaves at least a fifth of them split that way.
- With peaks, there's at most one cell for every four points of the box's tenth.
- With peaks, the grid learns from what's left of |f| after taking away twice the peaks, each as large as its own points found it.
- With peaks, a round's error has the integral of |f|, over the round's points, added in quadrature. That allows for a narrow peak's place, which the box's points may all miss.
- A learned position is always in the box. On a face, the learned figures are those of the whole normal peak, and not of the part that's inside. A peak whose points all gave 0 stays as it was.
- A peak that's seen poorly could hold the product of its named widths (each at most its side), times the lesser of two heights. One is 200^d times the geometric mean of the sizes of the values, other than 0, around it as named. The other is (10 + d)^d times the range of the values there. Here d is the number of axes.
- In a measuring round, the first of each peak's points as learned is its scout. A scout counts toward the budget and the 1,000 measuring points. A NaN or an infinity from it stops the run, as any other does.
- A scout's gap from the named position is the one in README.md, times 2^(i / d) on axis i of d, counting from 0. It's toward the farther face, or upward from the very middle. The first measuring round's scouts are at the gap, the second's at twice that, and so on in turn. Each strays from there as a point does from a peak whose width is a hundredth of that distance.
- The grid's points, and those of each peak as named and as learned, are judged apart at a face. A peak's are only judged if there are at least 300, and the nearest is under a tenth as far as the farthest of those used.
- What may be missed at named peaks, in a background and at steep places is added up, against one limit of 2.5 errors. For steep places it's the larger of what the faces show and what the rule on corners does.
- The rule on corners looks at the highest points wherever they are, so it can also refuse an edge, a spike inside the box or, at a small budget, a sharp peak.
- A grid is saved as rows of numbers. Each axis's edges come first. Each peak then has an empty row, its named position and widths, and its learned position, spreads, tilt and share. So a version without peaks refuses such a grid.
