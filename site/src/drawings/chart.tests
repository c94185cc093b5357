import ../rules/catalog
import ../rules/samples { across, ridges, size }

// Counts how many of the outline's edges a ray to the right crosses.
fn is_inside(point: Point, outline: [Point]) -> Bool {
  var crossings = 0
  for i, a in outline {
    b = outline[(i + 1) % outline.size]
    if (a.y > point.y) == (b.y > point.y) { continue }
    if point.x < a.x + (b.x - a.x) * (point.y - a.y) / (b.y - a.y) { crossings += 1 }
  }

  crossings % 2 == 1
}

test "a reading's band covers just the threads that it fits" {
  chart = Chart.around(catalog.all)
  wear = each(Wear.crisp, :rough)
  reading = each(
    across(:ruler, "9.3"),
    across(:calipers, "0.232 in"),
    ridges(7, "9.2"),
    ridges(20, "1 in"),
    Reading.leaf(size("M6 × 1").pitch),
  )
  for thread in catalog.all {
    expect is_inside(chart.place(thread), chart.band(reading, wear)) == reading.fits(thread, wear)
  }
}

test "a thread that's alone is in the middle, and is named" {
  for thread in catalog.all {
    chart = Chart.around([thread])
    dot = chart.place(thread)
    expect (dot.x.round(), dot.y.round()) == (190.0, 120.0)
    expect chart.labels(catalog.all, [thread]).first()?.name == thread.name
  }
}
