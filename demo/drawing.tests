import ./made_up

test "the picture has every name that was placed, and no other" {
  country = made_up.country(80, seed: 1)
  layout = labelplacer.place(country.features)
  picture = svg(country, layout).text()
  expect picture.count("<text ") == layout.labels.size
  expect picture.count("<textPath href=\"#spine") == 2
  expect picture.count("<circle ") == 78
}
