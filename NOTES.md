# Notes

## Rules that must always hold
They hold with or without named peaks and a wanted error.
1. My function is never called more often than my budget allows.
2. No part of my box is ever given up on: it always has some chance of being sampled.
3. What was seen while the grid was being learned never counts in my answer.
4. If my function gives NaN or an infinity, it isn't called again, and I'm told the point.
5. My function is only called inside my box.
6. I'm told when the rounds disagree, and when the verdict is `:agree` the standard error is honest, as far as a sample can show. At most five runs in a hundred agree while over five errors from the truth. That stops only at what the points didn't show, and at the limits that README.md lists under "Where `:agree` can be wrong". It covers:
   - A plain decay or bell, however small my budget or my rounds, and also when its grid is reused.
   - A bell or decay over a flat background, and several separate bells if I named them all.
   - Correlated peaks, including one that I named exactly beside another or on a flat background.
   - Steps, steep corners and steep edges, including edges up to x^-0.8 under a cut on the other axes.
7. A steep edge is judged alike at every face of my box.
8. A peak that I named is never dropped, whatever was seen while learning, and also when its grid is saved or reused. Every round spends at least a twentieth of its points, split evenly and rounded down, around the peaks just as I named them, and at least one on each. The box as a whole keeps at least a tenth.
9. Naming peaks, rightly or wrongly, never changes which integral is estimated, however narrow they are and wherever they lie.
10. A run that stops early has the verdict `:agree`, and a standard error within what I wanted. It gives just the numbers and the grid that the same seed gives with no wanted error, when it has that many measuring rounds of the same size. A run that doesn't stop ends just as it would with no wanted error, even if that's in a failure.
11. Within README.md's limits, naming a spike at its tip doesn't make my run fail, even if my formula rounds to infinity or NaN within about 1e-8 of the tip.

## Other rules
A *height* is what the function gave at a point, and a *weighted value* is that over the density of all the round's points there.

### The error
- A round's error is never less than 64 epsilons of the size of what it added up, which allows for rounding.
- It also allows for a jump between two cells in a row. Their gap is how far apart their means are, less the root of twice their summed squared deviations. The largest gap for each point of the two cells, times a cell's volume, is added in quadrature.
- A step between their heights takes that gap's place where it gives more. The step is the gap between the two cells' heights, less the range of each, over the largest size among them. It's multiplied by the larger size of the two means and by a cell's volume, and divided by twice the points of the cell that has fewer.
- With peaks, a round's error has the integral of |f|, over the round's points, added in quadrature. That allows for a narrow peak's place, which the box's points may all miss.
- An integral that's too small for an F64 comes out as 0, with the verdict `:too_few_hits`. Any other has a standard error of at least 5e-324, the smallest F64 above 0.

### The verdict
- The consistency is the tail of chi-squared, and `:disagree` comes before any reason for `:too_few_hits`.
- Where the integral of |f| is too large for an F64, the verdict takes it to be the largest F64, which can only refuse more runs.
- The *tail index* is Hill's: the mean logarithm of the 100 largest sizes of the weighted values, each over the 101st. With under 10,000 measuring points, it uses only as many as the square root of their number. Zeros are never among them, and a run with fewer than two values that aren't zero can't agree.
- A run is refused if its tail index is over 0.63, or over 0.45 if it's noisy or has named peaks. It's noisy if its standard error times the square root of its measuring points is over twice the integral of |f|.
- A run is refused if a bin's share of the measuring points is more than the floats in that bin, or a peak's is more than the floats in its width. That goes for a smooth function too, although its answer is usually right.
- A run is refused if over 2.5 standard errors may have been *missed*. That's the sum of the following, except that only the larger of the first two counts.
  - **At a face.** A power of the distance is fitted to the 100 nearest points. If it's clearly steeper than x^-0.5, it's followed to the face, and what that adds to a level height is missed. A face is passed over if more than half of those points gave 0, or fewer than three didn't. If nearly all lie on one float, the edge is taken to be as steep as x^-0.99, and no edge is taken to be steeper. The grid's points, and those of each peak as named and as learned, are judged apart. A peak's are only judged if there are at least 300, and the nearest is under a tenth as far as the farthest of those used.
  - **At a corner.** Each point stands for a volume. From the 10 points where |f| is highest to the 500 highest (or a tenth of all, if that's fewer), the height falls as some power of their summed volume. If that's over 0.65, it's followed up from the tenth point, as 0.9 at most, and five times what that adds to a power of 0.65 is missed. The points may lie anywhere, so this can also refuse an edge or a spike inside the box.
  - **In a background.** If the points' volumes fall short of the box's by over three of their standard errors, take the 30 points with the largest volumes. If the five lowest of those (the highest, if the peak is negative) differ by at most three times the size of the very lowest, that size times the shortfall is missed.
  - **At a named peak that was seen poorly,** which means that its weighted values are worth under 100 equal ones, and under 40% of their number. What's missed is the product of its named widths, times the lesser of two heights. In d dimensions, one is 200^d times the geometric mean of the sizes of the heights, other than 0, around it as named. The other is (10 + d)^d times the range of the heights there.
  - **At the top of a named peak.** Suppose that its scouts' heights have one sign, and the largest is k times the smallest. If an ordinary point there would have had over 2k^20 times the peak's largest weighted value, what that one point would add to the integral is missed.
  - **Along a named ridge.** If learning has made a peak k times as narrow as it was named on some axis, and the tail index of its own values is over 0.45, then 2(k - 1) times what its points found is missed.
- A run doesn't stop early while its agreement is *narrow*, though that has no say in its last round. It's narrow while any of these holds:
  - Over half a standard error may have been missed.
  - The tail index is over 0.25, and the error times the square root of the measuring points is over the integral of |f|.
  - Under eight measuring rounds have been run, the error times the measuring points is under five times the integral of |f|, and the function drops to 0. It drops if some weighted values were 0, and all the others were over an epsilon of the largest.
- An integral of 0 never meets a wanted error.

### The grid
- The sharing of points among cells goes on adapting in the measuring rounds. It doesn't carry over to `integrate_from`, so each run learns it again.
- Learning gives each axis one bin for every ten points in a round, from 25 to 1,000. A grid that's passed in keeps its bins if it has more.
- Learning may spend six of an axis's bins, or 2% of them if that's more, on splitting bins that are much wider than a neighbor.
- A learning round that sees only zeros leaves the grid as it was. Once one has seen another value, which no named peak accounts for, the grid gives each stretch of a side at least a hundredth of its even share. Rounding can take that lower on a side of only a few floats, and a quiet cell gets fewer points than the grid alone would give it.
- A grid's edges may repeat. A bin of no width adds nothing to the integral.
- A grid is saved as rows of numbers. Each axis's edges come first. Each peak then has an empty row, its named position and widths, and its learned position, spreads, tilt and share. So a version without peaks refuses such a grid.

### Named peaks
- The peaks are checked after the box and before the budget.
- Points around a peak follow a logistic distribution on each axis, cut off at the box's faces, whose standard deviation before the cut is the peak's width. But that's never less than 16 epsilons of the coordinate's size, plus 16 times 5e-324.
- For the scouts and the verdict, a named width counts for its side at most.
- Each round samples the peaks as named, then the peaks as learned, and then the box. A peak has at least two points as learned, counting its scout.
- Before any learning, half of a round's spare points go to the box, and half evenly to the peaks. Learning always leaves at least a fifth of them split that way.
- With peaks, there's at most one cell for every four points of the box's tenth.
- With peaks, the grid learns from what's left of |f| after taking away twice the peaks, each as large as its own points found it.
- A learned position is always in the box. On a face, the learned figures are those of the whole normal peak, and not of the part that's inside. A peak whose points all gave 0 stays as it was.
- In a measuring round, the first of each peak's points as learned is its scout. A scout counts toward the budget and the 1,000 measuring points.
- A scout's gap from the named position is the one in README.md, times 2^(i / d) on axis i of d, counting from 0. It's toward the farther face, or upward from the very middle. The first measuring round's scouts are at the gap, the second's at twice that, and so on in turn. Each strays from there as a point does from a peak whose width is a hundredth of that distance.
