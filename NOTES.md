# Notes

## Open questions
- **Are weights relative, or are they counts?** SPEC.md doesn't say. They're taken as relative, so
  scaling them all changes nothing. A caller with counts also passes their total as `observations`.
- **Should a value outside the limits be dropped?** It's refused, since dropping or moving it would
  silently change the picture.
- **How close to one is "within tolerance"?** It's taken to be 1e-9.

## Rules that must always hold
1. My curve never dips below zero.
2. Nothing shows up outside my limits: the density there is exactly zero, and no mode or region
   lies there.
3. No probability is lost or invented. The density integrates to one, even when the bumps are wider
   than the limits, and the cumulative probability is its integral.
4. A region holds the probability that I asked for and is no wider than it has to be. Its intervals
   are sorted and disjoint.
5. The modes are the curve's real peaks. Rounding noise never adds one.
6. If my sample has only one distinct value, I get a point mass and no bandwidth. Otherwise I never
   do.
7. Bad input is refused with a reason, and never turns into a curve.
