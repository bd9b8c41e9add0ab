import kde { Options }
import ./support/helpers { curve_of, unit_bumps }
import ./support/samples { random_case }

test "a chart's points ascend within the limits, and enclose an area of about one" (seed: Int) {
  model = random_case(seed)
  points = model.curve().points()
  var area = 0.0
  for index, point in points {
    expect model.lower <= point.x <= model.upper
    expect point.density.is_near(model.density(point.x), 1e-12 / model.bandwidth)
    if points.get(index - 1) is some(previous) {
      expect previous.x < point.x
      area += (point.x - previous.x) * (point.density + previous.density) / 2.0
    }
  }

  expect area.is_near(1.0, 1e-4)
}

test "a chart runs from a near limit to four bandwidths past the last value" {
  points = curve_of([1.0, 2.0], Options { lower: 0.1, bandwidth: :fixed(0.5) }).points()
  expect points[0].x == 0.1 and points[points.size - 1].x == 4.0
}

test "a chart runs right up to either limit if a bump reaches it, and not otherwise" {
  (gap, margin) = each((1.0, 1.0), (4.5, 4.5), (8.5, 8.5), (9.5, 4.0))
  options = Options { lower: 1.0 - gap, upper: 2.0 + gap, bandwidth: :fixed(1.0) }
  points = curve_of([1.0, 2.0], options).points()
  expect points[0].x == 1.0 - margin and points[points.size - 1].x == 2.0 + margin
}

test "the line through the points strays from the curve by at most 0.2% of its height" (seed: Int) {
  model = random_case(seed)
  curve = model.curve()
  top = curve.modes(1.0)[0].density
  points = curve.points()
  for index in 1..points.size {
    (left, right) = (points[index - 1], points[index])
    drawn = (left.density + right.density) / 2.0
    expect drawn.is_near(model.density((left.x + right.x) / 2.0), 0.002 * top)
  }
}

test "a far outlier is drawn as a spike, and adds few points" {
  points = curve_of([0.0, 1e300], unit_bumps).points()
  expect points.size < 120
  expect points.last_items(3).map(point => point.density > 0.0) == [false, true, false]
}
