import ./seas { Sea }

test "the winds fill the sea, smoothly" (sea: Sea, seed: u32) {
  var rng = random.new(seed)
  chart = blow(sea.blank_chart(), edit rng)
  expect chart.sea() == sea.blank_chart().sea()
  expect chart.blanks().is_empty() and chart.keeps_smoothness()
}
