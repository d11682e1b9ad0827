fn degrees(text: Str) -> (F64, F64)? {
  Site.read(text).map(site => (site.latitude, site.longitude))
}

expect degrees("-33.9,151.2") == (-33.9, 151.2)
expect degrees("+90,-180") == (90.0, -180.0)
expect degrees("-90,180") == (-90.0, 180.0)
expect degrees("-.5,1e1") == (-0.5, 10.0)

test "a site that's off the globe is refused" {
  expect degrees(each("90.001,0", "-90.001,0", "0,180.001", "0,-180.001", "nan,0", "0,inf")) is none
}

test "a site that isn't just two numbers and a comma is refused" {
  expect degrees(each("", "51.5", "51.5,", ",0", "51,5,0", "51.5, 0", "51.5N,0.1W")) is none
}

test "a site is shown as it was typed" {
  expect Site.read("37.30,-0") is some(site) and "{site}" == "37.30,-0"
}
