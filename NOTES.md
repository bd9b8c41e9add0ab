# Notes

## Open questions
None.

## Rules that must always hold
These hold on every scale. On the log scales, u is ln(x + shift).

1. My curve never dips below zero, and is never NaN, wherever I read its density.
2. Nothing shows up outside my limits: the density there is exactly zero, and no mode, region,
   quantile or point of a chart lies there. On a log scale, none lies below -shift either, and the
   density and the cumulative probability are exactly zero at and below it.
3. No probability is lost or invented. The density integrates to one within 1e-9, even when the
   bumps are wider than the limits, and the cumulative probability is its integral. On log axis,
   that's over u.
4. If I'm given a curve, I can have its region for any probability from 0 to 1, as sorted and
   disjoint intervals. It holds that probability and is no wider than it has to be, in x, or in u on
   log axis. Its ends go outward to a float, so where the floats are coarse beside the bandwidth, it
   can hold more, but not less.
5. Round ends only widen a region. They never drop any part of it, or change its threshold. Each end
   goes outward to the nearest round number, unless it's round already. A round number is the float
   nearest to a decimal with that many places, and a round zero is never -0, even at a limit of -0.
6. A quantile is finite, and a larger probability never gives a smaller one.
7. The modes are the curve's real peaks. Rounding noise never adds one, or decides which of two
   equal peaks gets the full prominence.
8. If my sample has only one distinct value, I get a point mass and no bandwidth, even if I fixed
   one. Otherwise I never do.
9. Bad input is refused with a true reason, and never turns into a curve.
10. A pile never loses weight in my curve, and never makes the bandwidth narrower than the
    Sheather-Jones equation's for the whole sample. A sample with no pile gets just that answer.
11. Counts given as weights, with their total as the observations, get the same bandwidth as the
    values written out.
12. On a log scale, my unit doesn't matter. Multiplying values, limits and shift by one factor
    multiplies every position by it, and leaves the bandwidth, prominences and probabilities alone,
    up to rounding.
13. Adding values between the others, which together weigh next to nothing beside the lightest of
    those, leaves Silverman's bandwidth next to unchanged. To that end, a value is *light* if it has
    under a thousandth both of one observation and of the largest weight that I gave, and it makes
    only part of a step between the quartiles, in proportion to its weight. Light values do move the
    quartiles by their weight, so if they add up to over a millionth of an observation, they can tip
    quartiles that are exactly a quarter of a step apart.

## Other rules that a user would notice
### Input
- Bad values, weights and limits are reported first, a sample with no weight included. Then come a
  bad fixed bandwidth, a bad shift (as any but 0 is on the plain scale), and the first value at or
  below -shift. Last comes an `observations` under 2, which only a point mass may have.
- A value whose weight is zero doesn't count as distinct, but still has to be finite and within the
  limits.
- By default, weights count as Kish's effective number of observations, and never as fewer than 2.
- Every end of a region and every point of a chart is finite. So a sample that has the largest
  float, or its negative, is refused for its scale unless there's a limit on that side.
- Rounding that's already in my values is part of my sample. Apart from the quartiles, close values
  are distinct, for piles and for point masses, even if their logarithms round alike. Millions of
  multiples of 0.1 aren't quite evenly spaced, and a narrow fixed width can show that as slight
  modes.

### Bandwidths
- If the quartiles count as equal, both bandwidth rules go by the standard deviation alone. They do
  if they're under a quarter of a step apart, where each distinct value makes one step, half on each
  side of it. They also do if their distance is both under a millionth of the standard deviation and
  under a billionth of the larger of their absolute values, or for those of u, just a billionth.
- A weight under about 1e-323 of the largest adds no spread. So if all other values weigh that
  little, both bandwidth rules refuse the sample for its scale.
- On a log scale the rules see only u, so pilot curves and the rest of a sample with piles needn't
  fit among the floats in x.
- Sheather-Jones allows for the limits, and Silverman's rule ignores them.
- The Sheather-Jones equation can have several solutions, and the search goes outward from about
  Silverman's width. With a limit, it starts from its answer without limits if that's narrower, but
  not from below the median gap between distinct values. If a sample is so even between two limits
  that there's no solution from there up to its range, the bandwidth is that range. Two solutions
  within 1% of each other can be missed.
- A value stands for its share of the weight times the number of observations. It has to pass both
  thresholds for a pile by a billionth, so that rounding can't make a pile of exactly 10. The next
  value is its neighbor however light that is.
- Piles are found once. The rest keeps its weights and the limits, and stands for its share of the
  observations, but at least 2. It's ignored if it has under two distinct values or would be refused
  for its scale. A whole sample that the equation refuses for its scale stays refused.

### Curves
- A bump is taken as zero from about 9 bandwidths out, so the density is exactly zero far from every
  value, and the region for a probability of 1 is finite. The region for 0 has no intervals.
- On log, a bump of width h reaches 9 + 2h bandwidths down, where its density per unit of x is as
  low as it is 9 up. So the two log scales differ in their quantile of 0, and by rounding in
  `cumulative`. One that's wider than 15 stops 260 powers of ten down, but never within 9 bandwidths
  of its peak.
- A peak at a limit is a mode. A flat top is one mode, in its middle, or at the limit if it meets
  just one. A peak whose prominence is under 1e-10 isn't a mode. On log, that can leave out a
  cluster that's ten powers of ten above another, though regions still take it in.
- Of two equally high peaks, the left one gets the full prominence. Peaks within about 1e-12 of each
  other's height count as equal, and are given the same density. A flat top is compared by its
  greatest height, and not by that of its middle.
- The cumulative probability can step back by a rounding error between two very close arguments.
- In a gap between clusters, a quantile can be at either end of the gap, as rounding has it.
- `density` and `cumulative` of NaN are NaN.
