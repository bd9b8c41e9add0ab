# Reviews

## 2027-01-07, at 715bae8
One bug, which is minor and takes millions of values. Round ends showed none.

### Bug: rounding noise adds modes to a very long flat top
- **Input:** the 3,000,000 whole numbers from 0 to 2,999,999, with `bandwidth: :fixed(1.35)` and no
  other option. Call `modes()`, which takes about 90 s.
- **Right answer:** one mode, at 1,499,999.5. NOTES.md says that rounding noise never adds a mode
  (rule 5), and that a flat top is one mode, in its middle. The values are exact, and by a plain sum
  the top is flat to 1e-15 of its height, far under the 1e-10 that a mode needs.
- **What it did:** 25,013 modes. All but one have a prominence under 1.8e-10. That one is at
  2,831,160.9, so a `min_prominence` would hide the others but leave it in the wrong place.
- 4,000,000 such values gave over 100,000 modes at widths of 1.35, 1.36, 1.44 and 1.48, and one mode
  at 2 or by default. 2,500,000 at 1.35 gave one, as did 2,000,000 at eight widths from 1.3 to 3.7.

### For the owner to decide
README.md or NOTES.md allows each of these, but they could hurt a user. L(n) is the n values
ln((i − 0.5) / (n − i + 0.5)), for i from 1 to n.
- **A label can end at a number that isn't round** (the open question in NOTES.md). 0.4 and 1, with
  a lower limit of 1/3 and a width of 0.2, give 0.3333333333333333 to 1.2 for 0.9 to 1 place.
- **A few incomes with zeros can be refused on `:log`.** 0, 0, 1e6 and 2e6 with a shift of 1 get
  `:scale_out_of_range`, whose message doesn't say that `lower: 0.0` would help.
- **An automatic bandwidth can be far off, with no warning.**
  - L(510) and 490 zeros get 0.0126 and 103 modes, by either rule.
  - 100,000 heights in whole inches, with a deviation of 4, get 11 modes over a prominence of 0.05.
  - 24 clusters of 100 values, 10 deviations apart, get one such mode by Sheather-Jones.
  - 900 differences between timestamps near 1.7e9 that are 0.1 apart, with 100 longer ones, get a
    bandwidth of 4e-8.
  - 5,000 draws from a gamma distribution of shape 0.2, with a lower limit of 0, get 528 modes and a
    90% region of 151 intervals by Sheather-Jones. README.md advises a log scale for skewed data,
    but its list of where a bandwidth goes wrong leaves this out.
- **On `:log`, half of the weight can have no mode.** 1, 1.1, 1e11 and 1.1e11 with a width of 0.1
  give one mode, though the region for 0.9 has both clusters.
- **A region can take half a minute.** A million normal values, 70% with a deviation of 1e-5 and the
  rest with 1, have 256,582 modes by default. The region for 0.9 took 31 s, on a busy machine.

### What I tried
All of it went through a caller that isn't committed, and found nothing else.
- The ticket's eight cases.
- 10,000 drawn samples on all three scales, with ties, piles, weights, limits, shifts and each kind
  of bandwidth. I compared densities, points, modes, quantiles and regions with a separate plain sum,
  round ends with exact fractions, and bandwidths with those in another unit.
- 20,000 samples as counts and written out, with the plain ones mirrored too. 20,000 more, most with
  huge offsets, extreme units or extreme weights, and probabilities down to 5e-324. None panicked.
- Both rules against the textbook's sums on 449 samples, and Sheather-Jones between two limits on
  nine shapes.
- A million values in twelve shapes, for time, and flat tops of up to four million.
