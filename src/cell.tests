fn bump(x: F64) -> F64 { (-x * x / 2.0).exp() * 0.3989422804014327 }

fn cell_with(offset: F64) -> Cell { Cell(Position(10.0), [Bump { offset, weight: 1.0 }]) }

test "the series gives a bump and its derivatives, even from the edge of the cell" {
  offset = each(-cell_width / 2.0, -0.125, 0.0, cell_width / 2.0)
  cell = cell_with(offset)
  for step in -72..=72 {
    position = Position(10.0 + reach * F64(step) / 72.0)
    x = position.minus(cell.center) - offset
    expect cell.derivative(position, 0).is_near(bump(x), 1e-15)
    expect cell.derivative(position, 1).is_near(-x * bump(x), 1e-15)
    expect cell.derivative(position, 2).is_near((x * x - 1.0) * bump(x), 1e-14)
    expect cell.derivative(position, 3).is_near((3.0 * x - x * x * x) * bump(x), 1e-14)
    expect cell.weight_below(position).is_near(0.5 + 0.5 * (x * 0.7071067811865476).erf(), 1e-15)
  }
}

test "the series keeps its relative accuracy far into the tail" {
  offset = each(-cell_width / 2.0, cell_width / 2.0)
  expect (cell_with(offset).derivative(Position(10.0 + reach), 0) / bump(reach - offset)).is_near(
    1.0,
    1e-7,
  )
}

test "a cell adds up its bumps by weight" {
  bumps = [Bump { offset: -0.2, weight: 3.0 }, Bump { offset: 0.1, weight: 0.5 }]
  cell = Cell(Position(0.0), bumps)
  expect cell.weight() == 3.5
  expect cell.derivative(Position(1.0), 0).is_near(3.0 * bump(1.2) + 0.5 * bump(0.9), 1e-15)
}
