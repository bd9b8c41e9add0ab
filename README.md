# kde: kernel density curves

This Stet package turns a sample of numbers, with or without weights, into a smooth curve. It's for
charts and analyses where a histogram would change its story whenever the bins moved. You can draw
the curve, count its peaks, read probabilities and quantiles from it, and find the narrowest ranges
that hold most of the sample.

The package spreads a Gaussian bump over each value, and reflects it at any limits that you give,
such as zero for durations. It chooses the bump's width, which is called the *bandwidth*, from the
data.

## A first curve

Make a program, and add the package to it:

```sh
stet new calls tool empty
cd calls
stet add PATH/TO/THIS/FOLDER stats/kde
```

Put this in src/main.stet. It describes how long ten support calls took.

```stet
import stats/kde { Options }

fn main() {
  minutes: List<F64> = [0.2, 0.5, 0.9, 1.3, 2.2, 8.1, 8.6, 9.1, 9.5, 10.6]
  match kde.estimate(minutes, Options { lower: 0.0, bandwidth: :sheather_jones }) {
    :point_mass(value) => Console.print("Every call took {value} minutes")
    :smooth(curve) => {
      Console.print("{curve.modes(min_prominence: 0.05).size} peaks")
      Console.print("{curve.cumulative(5.0).to_fixed(2)} of calls take under 5 minutes")
      for interval in curve.highest_density_region(0.8, places: 1).intervals {
        Console.print("Many take from {interval.low} to {interval.high} minutes")
      }
    }
  }
}
```

Then `stet run src/main.stet` prints:

```text
2 peaks
0.50 of calls take under 5 minutes
Many take from 0 to 2.7 minutes
Many take from 7.5 to 10.8 minutes
```

Those two ranges together hold at least 80% of the curve. A sample with only one distinct value has
no spread to smooth, so it comes back as a *point mass* and not as a curve.

For a longer example, which draws its curve in the terminal, run `stet run demo/main.stet` in this
folder.

## Options

| Option | Default | Meaning |
|-|-|-|
| `weights` | all equal | One for each value. Only their ratios matter, and a zero leaves its value out. |
| `lower`, `upper` | none | Hard limits. Values may lie on them. |
| `bandwidth` | `:silverman` | Silverman's rule is steady, but can run peaks together. `:sheather_jones` follows them more closely, and is the better one for counting modes. `:fixed(width)` sets the bump's standard deviation. |
| `observations` | from the weights | How many independent observations the sample stands for. **If your weights are counts, pass their total,** or the curve will be too smooth. |
| `scale` | `:plain` | `:log` or `:log_axis` for skewed data. See "Which scale to choose". |
| `shift` | 0 | On a log scale, it's added to each value before taking the logarithm, so that a sample can have zeros. The plain scale refuses one. |

With equal weights, no limits and no piles, the two rules follow the formulas of R's `bw.nrd0` and
`bw.SJ`, except that quartiles which differ only by a rounding error count as equal. The rules then
go by the standard deviation alone.

A *pile* is a value that stands for more than 10 observations, and for more than 10 times as many as
each distinct value next to it, such as zero among amounts or the cap on a score. The textbook's
Sheather-Jones would turn the whole curve into needles for it. So `:sheather_jones` also takes the
smaller of its answer without the piles and Silverman's for the whole sample, and uses that if it's
wider. A pile keeps all its weight in the curve. Silverman's rule and fixed widths take no notice of
piles.

`estimate` fails with a `Problem` that says why if the sample has no weight, a value isn't finite or
is outside the limits, a weight is negative or isn't finite, an option makes no sense, a value on a
log scale is at or below −shift, or the curve is too wide or too narrow for 64-bit floats.

## Which scale to choose

No one width suits values that span powers of ten, such as latencies or incomes. Both log scales
spread the bumps over u = ln(x + shift), and have the same bandwidth and cumulative probability.

| Scale | Choose it for | Density per unit of, and regions narrowest in |
|-|-|-|
| `:plain` | Values of about one size, or of either sign. | x |
| `:log` | Skewed data on an ordinary axis, or its likeliest values in your own units. | x |
| `:log_axis` | Skewed data on a logarithmic axis, or counting its clusters. | u |

Bandwidths, fixed or reported, are in units of u, so 0.1 is about 10% of x + shift. Every other
position that you give or get is in your own units. Say that 70% of some latencies are near 2 ms,
and 30% are near 200 ms:

```stet
fn report(milliseconds: [F64]) {
  options = Options { scale: :log_axis, bandwidth: :sheather_jones }
  :smooth(curve) = kde.estimate(milliseconds, options) else return
  for mode in curve.modes(min_prominence: 0.05) { Console.print("A cluster at {mode.x} ms") }
  Console.print("Median {curve.quantile(0.5)} ms, 99th percentile {curve.quantile(0.99)} ms")
}
```

That finds both clusters. On `:log` those quantiles are the same, but the slow cluster is spread over
100 times as many milliseconds, so its prominence is only about 0.004. If some latencies are 0, add
a `shift` about as large as the smallest that you care about, and `lower: 0.0` to keep the curve off
negative values.

**How wide a bump can be.** On `:log`, a bump of width h peaks at exp(−h²) times its value, so wide
ones soon leave the floats. Beyond about these widths, a sample gets `:scale_out_of_range`:

| | `:log` | `:log_axis` |
|-|-|-|
| No shift, values near 1 | 14.8, or 14.5 if they span twelve powers of ten | 78 |
| A shift, and a value at 0 | 4.3 | 9 |

A lower limit above −shift allows more, and with an upper one too, any width will do. In full, a
curve has to end at a finite x + shift, 9 bandwidths above its highest value, and its chart has to
start at a float above −shift, 4 bandwidths below its lowest bump's peak. On `:log`, it reaches
9 + 2h bandwidths below its lowest value. There x + shift has to be over about 1e-300, and over
1e-308 of what it is at the other end.

## Where an automatic bandwidth goes wrong

In these examples, L(n) is a bell of n values: ln((i − 0.5) / (n − i + 0.5)), for i from 1 to n.

- **Long rows of clusters can be smoothed over.** Sheather-Jones finds 10 evenly spaced clusters of
  100 values, but makes a plateau of 24. Between two limits it can flatten as few as 5. Fix a width
  that's well under their spacing, such as a fifth of it.
- **Coarsely rounded data can get a mode at each step,** by either rule, as 100,000 heights in whole
  inches do. It can't be told from values that really are discrete. A fixed width of half the step
  or more helps.
- **Larger rounding errors, and piles whose copies differ by rounding, still give needles.** The
  differences between timestamps near 1.7e9 have such errors. Round the values first.
- **One stray value far from a tight cluster of large ones can ruin its curve.** A thousand
  timestamps within a few seconds of 1.7e9 get a bandwidth of 0.074. Add one that's missing and
  stored as 0, and they get 12,144,722, with no warning. Their quartiles then look as if they differ
  only by a rounding error, and count as equal. Drop such values, or subtract a time near the burst
  from all of the values.
- **A pile in the middle with just under half of the weight still gives false modes.** It pulls the
  quartiles together, which narrows Silverman's rule, and Sheather-Jones is widened no further than
  that. Estimate the sample without the pile, and pass that curve's bandwidth as a fixed width.
- **One heavy weight acts like that pile in the middle.** L(1000) gets a bandwidth of 0.370, but
  0.0647 if its 501st value weighs 1,000 times as much as each of the others.
- **Two piles side by side hide each other from Sheather-Jones.** Take the 600 values
  100 + 10 L(600), with 300 zeros and 29 copies of −1. The zeros are a pile, and the bandwidth is
  4.45. With 30 copies of −1, neither is a pile, so the bandwidth is 0.849 and there are 12 modes.
  Silverman's rule gives that sample 2 modes.
- **A sharp spike at a limit gives needles.** The 1,000 values ((i − 0.5) / 1000)^5, with a lower
  limit of 0, get 89 modes by Sheather-Jones, and 1 by Silverman's rule.

## A curve

| Call | Result |
|-|-|
| `bandwidth` | The standard deviation of each bump, in u on a log scale. |
| `lower`, `upper`, `floor` | Your limits, and −shift, at and below which a curve on a log scale has nothing. On plain, `floor` is −infinity. |
| `density(x)` | The probability per unit of x, or of u on `:log_axis`. |
| `cumulative(x)` | The probability of a value up to x. |
| `quantile(probability)` | An x whose cumulative probability is that, within 1e-9, or the first float to reach it where they're too coarse. Those of 0 and 1 are the outer ends of the region for 1. |
| `points()` | Points to draw a line through. An outlier can't make them step over a peak. |
| `modes(min_prominence)` | The peaks from left to right, each with its `x`, `density` and `prominence`. A prominence is how far a peak stands above the valley that leads to a higher one, as a share of the highest peak. Without the argument you get every peak, even a lone outlier's. |
| `highest_density_region(probability, places)` | The narrowest `intervals` that hold that probability, the density `threshold` at their edges, and the `probability` that they really hold. `places` is optional, and widens them to round ends. See "Round ends for a label". |

A probability or a prominence that's outside 0 to 1 is the caller's bug, and panics. So is a number
of places that's outside −15 to 15.

A million values take about 0.1 s to estimate, or 0.3 s by Sheather-Jones. That takes two or three
times as long with limits, and a few seconds if the tails are very long. After that, a density takes
about a microsecond whatever the sample's size. Modes, regions and points take time in proportion to
how many bandwidths the curve covers, which is usually a few milliseconds. A quantile takes as long
as about 65 densities. A log scale adds about 0.03 s for a million values.

## Round ends for a label

If you round a region's ends yourself, it can hold less than your label says. Pass `places`, and
each low end goes down to a round number, and each high end goes up. With 0 you get whole numbers,
and with −3, thousands, in your own units on any scale.

```stet
fn print_label() {
  :smooth(curve) = kde.estimate([0.0, 10.0], Options { bandwidth: :fixed(1.0) }) else return
  region = curve.highest_density_region(0.9, places: 1)
  ranges = region.intervals.map(interval => "from {interval.low} to {interval.high}")
  Console.print("{(100.0 * region.probability).floor()}% lie {ranges.join(" or ")}")
}
```

That prints `91% lie from -1.7 to 1.7 or from 8.3 to 11.7`. The region is a little wider than the
narrowest, and its `probability` says what it holds now. Its `threshold` is still the narrowest's.

Intervals that come to touch or overlap are joined. **An end never passes a limit or −shift,** so if
that isn't round, an end that stops there isn't either. With a lower limit of 0.25, a label to 1
place can start at 0.25. So print the ends as they are, and don't round them again with `to_fixed`.

## What's proved, and what's tested

The proofs are about limits, signs, order and bad input. **They don't say that the curve fits your
sample.** Its shape, the width of its bumps, and where its modes, quantiles and regions lie are only
tested. So is that a call doesn't panic.

`stet prove` checks the proofs, and `stet test --scripts` runs the tests.

### Proved
These hold on every scale, for every call that returns.
- The density is exactly zero outside your limits.
- The cumulative probability is exactly 0 at and below the lower limit, and exactly 1 at and above
  the upper one.
- On a log scale, the density and the cumulative probability are exactly 0 at and below −shift, and
  no mode, point, region or quantile is below it.
- A quantile is within your limits, and a larger probability never gives a smaller one.
- No density is negative, whether it comes from `density`, a mode, a point or a region's
  `threshold`. The cumulative probability is never below 0 or above 1. These hold because an answer
  is cut off at those bounds.
- A chart has at least one point. Its points ascend within the limits, and each has the curve's
  density at its `x`.
- No mode is outside the limits, or less prominent than you asked for. There's always one whose
  prominence is 1. That no peak is missed or invented is only tested.
- A region's intervals are sorted, disjoint and within the limits, with or without round ends. That
  they cover the densest part of the curve, and leave out the rest, is only tested.
- Round ends don't change a region's threshold, or drop any part of it. The second relies on each
  end going outward, which is checked on every call.
- A region's `probability` is what its intervals hold by the curve's `cumulative`, cut off at 0
  and 1.
- With valid input, you get a point mass exactly when one distinct value has all the weight, and
  it's at that value.
- Bad values, weights, limits, shifts and fixed bandwidths are refused, as is a value at or below
  −shift on a log scale. An `observations` under 2 never gives a curve.
- Valid input is never refused, except with `:scale_out_of_range`. That ordinary samples don't get
  that is only tested.
- Every other `Problem` is true of your input, at the index that it names. Bad values, weights and
  limits are reported before anything about the shift.
- A curve reports the limits that you gave it, and your bandwidth if you fixed one. The bandwidth
  that it reports is above zero.
- Allowing for piles never narrows the Sheather-Jones bandwidth, and changes nothing if no pile is
  found. Finding piles, how far they widen it, and that your curve gets that width are only tested.

### Checked on every call
If one of these were false, the call would panic, and not give you a wrong answer. That the checks
pass is only tested.
- A density is finite and a cumulative probability isn't NaN, unless you asked about NaN. No mode
  or point is at NaN, and the highest peak has a finite height above zero. A quantile is finite.
- By the curve's own `cumulative`, a region holds at least the probability that you asked for, less
  1e-9 and a further 1e-15 for each interval. It's empty only if you asked for 0, and each `low` is
  at most its `high`.
- Rounding to `places` never raises a low end, or lowers a high one.

### Only tested
Most of the tests compare the package with a *plain sum* over every bump and reflection. On the log
scales, that's a sum over the logarithms.

- **Densities and probabilities.** The density and the cumulative probability match the plain sum to
  1e-12 on small samples (for the density, per bandwidth). The density integrates to one.
- **Bandwidths.** Both rules match their textbook formulas, with and without weights, `observations`
  and each limit. Counts get the same bandwidth as the values written out. Sheather-Jones finds up
  to ten clusters in a large sample, with any limits.
- **Quartiles.** Quartiles that differ only by rounding count as equal, and other close ones don't.
  Values between the others, which together weigh next to nothing, don't decide whether they count
  as equal, or change Silverman's bandwidth.
- **Piles.** A pile keeps its weight in the curve, and zeros and a cap don't break a hump into false
  modes.
- **Modes.** The modes are the curve's peaks, in order, with the right densities and prominences.
  Rounding adds no mode, and the leftmost of equal peaks gets the full prominence. That holds even
  for flat tops, for peaks of 100,000 values, and at the end of a long row of values.
  slow/long_rows.stet tries rows of up to three million, and takes a few minutes.
- **Regions.** Every curve has its region for any probability, even among the smallest and largest
  floats, and its ends are finite. Without round ends, it holds the probability that you asked for,
  to 1e-9 by the plain sum, and is the narrowest that does.
- **Round ends.** They're the nearest round numbers outward, as a search of the decimals finds them,
  or else a limit or −shift. They're finite, and a zero among them has no minus sign.
- **Quantiles.** A quantile has its probability below it, and those of 0 and 1 are the whole
  region's ends.
- **Charts.** The line through a chart's points stays within 0.2% of the curve's height, and its
  ends are finite.
- **Log scales.** Their densities, probabilities, modes, regions, points and quantiles match the
  plain sum. Their bandwidths are the plain scale's for the logarithms, and your unit doesn't
  matter.
- **Refusals and panics.** Ordinary samples aren't refused for their scale, even if they span twelve
  powers of ten on a log scale with no shift, and extreme ones cause no panic. A probability, a
  prominence or a number of places that's out of range does panic.
