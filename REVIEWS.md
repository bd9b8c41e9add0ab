# Reviews

## 2027-01-07, at 88d2091
Three bugs. The first needs very uneven weights. The other two need a large, evenly spaced sample
and a narrow fixed width. The code is unchanged since the review below, so its bug is still open.

### Bug: values that weigh next to nothing can turn the curve into needles
- **Input:** the values 0, 50, 51, … 100, with weights 87 for 0, 13 for 100, and 1e-30 for each of
  the 50 others. No other option.
- **Right answer:** a bandwidth of 37.2634, which is 0.9 × the standard deviation × 2^−0.2, and is
  what the package gives if those 50 weights are 0. By NOTES.md, weighted quartiles count as equal if
  they're under a quarter of the way from one value to the next, and the rules then go by the
  standard deviation alone. Here 0 has 87% of the weight, and the next value is 50. Even the
  bandwidth that the package gave puts the quartiles only 1 apart.
- **What it did:** a bandwidth of 0.584698, which is 64 times too narrow, with no warning. The region
  for 0.8 is −1.02 to 1.02, and not −56.5 to 64.7. Sheather-Jones gives 0.1876, and not 11.51.
  Weights of 1e-9 in place of 1e-30 do the same.
- Importance sampling gives such weights. I drew 2,000 samples of 1,000 normal values, with weights
  of exp(−4.5 χ²) for 10 degrees of freedom. In 27 of them, the weights under 1e-9 of the largest
  made Silverman's bandwidth 100 to 900 times narrower than it was with those set to 0.
  Sheather-Jones did the same in 27 of another 2,000.

### Bug: a region panics when a pile ends a very long row of values
- **Input:** the 1,050,000 whole numbers from −1,049,999 to 0, with a weight of 105,000,000 for 0 and
  1 for each of the others, and `bandwidth: :fixed(0.064)`. Call `highest_density_region(0.5)`, which
  takes about 150 s.
- **Right answer:** one interval, from −0.0436722 to 0.0436722, that holds 0.5 (NOTES.md, rule 4).
  The package gives that for the mirror image, which is the values from 0 to 1,049,999.
- **What it did:** it panicked at src/curve.stet:294, with "the densest part holds the probability
  that was asked for".
- It's rare, and I chose these numbers to bring it out. The region for 0.9 came back. So did five
  regions of 2,000,000 such values with a width of 0.06, though they held up to 2.4e-9 too much.

### Bug: of many equal peaks, one that isn't the leftmost gets the full prominence
- **Input:** the 20,000 whole numbers from 0 to 19,999, with `bandwidth: :fixed(0.6)`. Call
  `modes(min_prominence: 0.05)`.
- **Right answer:** one mode, at 4. NOTES.md says that peaks within about 1e-12 of each other count as
  equal, and that the left one gets the full prominence. By a sum to 40 digits, the peaks at 4 and at
  4,919 differ by 6e-16 of their height, and the one at 3 is lower by 1.5e-10.
- **What it did:** one mode, at 4,919. With 10,000 values it's at 4, and with 100,000, at 78,647.
  This is minor, since the peak that it names is as high as any.

### For the owner to decide
README.md or NOTES.md allows each of these, but they could hurt a user. L(n) is as in the review
below.
- **One missing timestamp, stored as 0, can ruin a burst's curve.** The 1,000 values
  1.7e9 + L(1000) / 5 get a bandwidth of 0.074, and a 90% region that's 1.2 s wide. With one 0 added,
  their quartiles count as equal, so they get 12,144,722 and a region of 15 months. Subtracting 1.7e9
  from all 1,001 gives 0.074 again. README.md's list of where a bandwidth goes wrong leaves this out.
- **Two piles side by side hide each other.** 100 + 10 L(600) and 300 zeros get 4.97 and two modes by
  Sheather-Jones. With 29 copies of −1 added, as a code for "missing", they get 4.45. With 30, they
  get 0.85 and 12 modes. That list leaves this out too.
- **The demo rounds a region's ends with `to_fixed`,** which README.md warns against, and users may
  copy it. It prints 11.0 for an end at 11.04. Its own label happens to stay true, at 0.80016.

### What I tried
All of it went through a caller that isn't committed, and found nothing else.
- Using the package from outside: `stet add`, `stet prove deps`, README.md's three examples, the demo
  and a release. On 300 drawn samples, a JavaScript build printed just what the native one did.
- 9,000 drawn samples on all three scales, changing one thing at a time. Shuffling, scaling the
  weights, adding values with no weight and putting limits at the largest floats never changed a
  bandwidth. Adding three values with a weight of 1e-30 changed 168, which led to the first bug.
- On the same samples, that regions nest as the probability grows or the places fall, that they take
  in every mode above their threshold, and that `min_prominence` only filters.
- Sheather-Jones between two limits on 6,000 samples of 5 to 1,000 values, none of which it flattened
  from 50 values up, and with `observations` up to 9e18.
- Weights that underflow, widths of up to 1,000 on `:log` between limits 100 powers of ten apart, and
  a million values in ten skewed or counted shapes. The slowest of those estimates took 10 s.

## 2027-01-07, at 715bae8
One bug, which is minor and takes millions of values. Round ends showed none.

### Bug: rounding noise adds modes to a very long flat top
- **Input:** the 3,000,000 whole numbers from 0 to 2,999,999, with `bandwidth: :fixed(1.35)` and no
  other option. Call `modes()`, which takes about 90 s.
- **Right answer:** one mode, at 1,499,999.5. NOTES.md says that rounding noise never adds a mode
  (rule 5), and that a flat top is one mode, in its middle. The values are exact, and by a plain sum
  the top is flat to 1e-15 of its height, far under the 1e-10 that a mode needs.
- **What it did:** 25,013 modes. All but one have a prominence under 1.8e-10. That one is at
  2,831,160.9, so a `min_prominence` would hide the others but leave it in the wrong place.
- 4,000,000 such values gave over 100,000 modes at widths of 1.35, 1.36, 1.44 and 1.48, and one mode
  at 2 or by default. 2,500,000 at 1.35 gave one, as did 2,000,000 at eight widths from 1.3 to 3.7.

### For the owner to decide
README.md or NOTES.md allows each of these, but they could hurt a user. L(n) is the n values
ln((i − 0.5) / (n − i + 0.5)), for i from 1 to n.
- **A label can end at a number that isn't round** (the open question in NOTES.md). 0.4 and 1, with
  a lower limit of 1/3 and a width of 0.2, give 0.3333333333333333 to 1.2 for 0.9 to 1 place.
- **A few incomes with zeros can be refused on `:log`.** 0, 0, 1e6 and 2e6 with a shift of 1 get
  `:scale_out_of_range`, whose message doesn't say that `lower: 0.0` would help.
- **An automatic bandwidth can be far off, with no warning.**
  - L(510) and 490 zeros get 0.0126 and 103 modes, by either rule.
  - 100,000 heights in whole inches, with a deviation of 4, get 11 modes over a prominence of 0.05.
  - 24 clusters of 100 values, 10 deviations apart, get one such mode by Sheather-Jones.
  - 900 differences between timestamps near 1.7e9 that are 0.1 apart, with 100 longer ones, get a
    bandwidth of 4e-8.
  - 5,000 draws from a gamma distribution of shape 0.2, with a lower limit of 0, get 528 modes and a
    90% region of 151 intervals by Sheather-Jones. README.md advises a log scale for skewed data,
    but its list of where a bandwidth goes wrong leaves this out.
- **On `:log`, half of the weight can have no mode.** 1, 1.1, 1e11 and 1.1e11 with a width of 0.1
  give one mode, though the region for 0.9 has both clusters.
- **A region can take half a minute.** A million normal values, 70% with a deviation of 1e-5 and the
  rest with 1, have 256,582 modes by default. The region for 0.9 took 31 s, on a busy machine.

### What I tried
All of it went through a caller that isn't committed, and found nothing else.
- The ticket's eight cases.
- 10,000 drawn samples on all three scales, with ties, piles, weights, limits, shifts and each kind
  of bandwidth. I compared densities, points, modes, quantiles and regions with a separate plain sum,
  round ends with exact fractions, and bandwidths with those in another unit.
- 20,000 samples as counts and written out, with the plain ones mirrored too. 20,000 more, most with
  huge offsets, extreme units or extreme weights, and probabilities down to 5e-324. None panicked.
- Both rules against the textbook's sums on 449 samples, and Sheather-Jones between two limits on
  nine shapes.
- A million values in twelve shapes, for time, and flat tops of up to four million.
