import ../rules/catalog
import ../rules/samples { across, ridges, size }

// Counts how many of the outline's edges a ray to the right crosses.
fn is_inside(point: Point, outline: [Point]) -> Bool {
  var crossings = 0
  for i, a in outline {
    b = outline[(i + 1) % outline.size]
    if (a.y > point.y) == (b.y > point.y) { continue }
    if point.x < a.x + (b.x - a.x) * (point.y - a.y) / (b.y - a.y) { crossings += 1 }
  }

  crossings % 2 == 1
}

test "a reading's band covers just the threads that it fits" {
  chart = Chart.around(catalog.all, 600.0)
  wear = each(Wear.crisp, :rough)
  reading = each(
    across(:ruler, "9.3"),
    across(:calipers, "0.232 in"),
    ridges(7, "9.2"),
    ridges(20, "1 in"),
    Reading.leaf(size("M6 × 1").pitch),
  )
  for thread in catalog.all {
    expect is_inside(chart.place(thread), chart.band(reading, wear)) == reading.fits(thread, wear)
  }
}

test "a thread that's alone is in the middle, and is named" {
  (pixels, middle) = each((334.0, 186.0), (600.0, 120.0))
  for thread in catalog.all {
    chart = Chart.around([thread], pixels)
    dot = chart.place(thread)
    expect (dot.x.round(), dot.y.round()) == (190.0, middle)
    expect chart.labels(catalog.all, [thread]).first()?.name == thread.name
  }
}

test "a tap far from any dot names nothing, and nor does one on a thread that's left the chart" {
  m8 = size("M8 × 1.25")
  chart = Chart.around([m8], 600.0)
  expect chart.tapped(Point { x: 200.0, y: 125.0 }, [m8]) == m8
  expect chart.tapped(Point { x: 230.0, y: 120.0 }, [m8]) is none
  expect chart.sharing_dot(m8, catalog.all) == [m8]
  expect chart.sharing_dot(size("M20 × 2.5"), catalog.all) == [] and chart.sharing_dot(m8, []) == []
}
