test "rank goes by the share of the best score" {
  scores: List<Points> = [-500, 99, 100, 250, 400, 550, 1200]
  expect scores.map(points => rank(points, 1000))
    == [:blow_in, :blow_in, :grommet, :weekender, :local, :legend, :legend]
  near_misses: List<Points> = [99.99, 249.99, 399.99, 549.99]
  expect near_misses.map(points => rank(points, 1000)) == [:blow_in, :grommet, :weekender, :local]
}
