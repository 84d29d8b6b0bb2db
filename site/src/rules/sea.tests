expect distance(Point(10, 20), Point(310, 60)) == 303
expect routes(none) == [:direct]
expect routes(:east) == [:direct, :echo(:east)]

test "an echo goes to the cliff's face and back" {
  // These make right triangles with sides of 400 and 300.
  expect Route.echo(:north).length(Point(100, 130), Point(500, 230)) == 500
  expect Route.echo(:east).length(Point(390, 20), Point(590, 320)) == 500
}

test "even the longest routes aren't cut short" {
  expect Route.echo(:east).length(Point(0, 0), Point(0, height)) == 1426
  expect Route.echo(:north).length(Point(0, height), Point(width, height)) == 977
}

test "a route is as long in both directions" (route: Route, a: Point, b: Point) {
  expect route.length(a, b) == route.length(b, a)
}

test "every length that a route can have is rounded to the nearest unit" {
  for across in 0..=2 * (width - cliff_depth) {
    for down in 0..=if across <= width { 2 * height } else { height } {
      (length, square) = (length_of(across, -down), across * across + down * down)
      expect max(0, 2 * length - 1).pow(2) <= 4 * square < (2 * length + 1).pow(2)
    }
  }
}
