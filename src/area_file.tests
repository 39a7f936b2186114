import ./sketch { hole, polygon, ring }

test "a file may have comments, commas, holes, islands and Windows line ends" {
  text = "\u{feff}# Tract 12\r\n0 0\r\n\r\n9, 0  # the bridge\r\n9\t9\r\n-1,+9\r\n"
    + "hole\n3 3\n6 3\n6 6\nisland\n20 0\n30 0\n30 5"
  rings = [ring([0, 0, 9, 0, 9, 9, -1, 9]), hole([3, 3, 6, 3, 6, 6]), ring([20, 0, 30, 0, 30, 5])]
  expect parse(text) == :drawn(Outline.new(rings))
}

test "a corner is two whole numbers" {
  line = each("1", "1 2 3", "1.5 2", "1,2,", "1 2,3", "- 2", "--1 2", "1e3 2", "holes")
  expect parse("0 0\n\n{line}\n") == :unusable(:not_a_corner(3))
}

test "coordinates go up to the limit, and no further" {
  far = 1_000_000_000_000_000
  expect parse("-{far} 0\n{far} 0\n0 {far}") == :drawn(polygon([-far, 0, far, 0, 0, far]))
  for beyond in ["{far + 1}", "-{far + 1}", "99999999999999999999"] {
    expect parse("0 {beyond}") == :unusable(:out_of_range(1))
  }
}

test "an empty file or ring isn't an area" {
  expect parse(each("", "0 0\n1 0\n0 1\nhole\n")) == :unusable(:bad_shape(:too_few_corners))
}

test is_area_name {
  "a.area"     => true
  ".#a.area"   => false
  "a.area~"    => false
  "a.area.swp" => false
}
