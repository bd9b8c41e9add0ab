import kde { Options }
import ./plain { curve_of, random_case }

test "a chart's points ascend within the limits, and enclose an area of about one" (seed: Int) {
  model = random_case(seed)
  points = model.curve().points()
  var area = 0.0
  for index, point in points {
    expect model.lower <= point.x <= model.upper
    expect point.density.is_near(model.density(point.x), 1e-12 / model.bandwidth)
    if points.get(index - 1) is some(previous) {
      expect previous.x < point.x
      area += (point.x - previous.x) * (point.density + previous.density) / 2.0
    }
  }

  expect area.is_near(1.0, 1e-4)
}

test "a chart runs from a near limit to four bandwidths past the last value" {
  points = curve_of([1.0, 2.0], Options { lower: 0.1, bandwidth: :fixed(0.5) }).points()
  expect points[0].x == 0.1 and points[points.size - 1].x == 4.0
}

test "a far outlier is drawn as a spike, and adds few points" {
  points = curve_of([0.0, 1e300], Options { bandwidth: :fixed(1.0) }).points()
  expect points.size < 120
  expect points.last_items(3).map(point => point.density > 0.0) == [false, true, false]
}
