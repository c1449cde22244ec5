test "a bundle unpacks to the nodes that were joined into it" {
  var bundles = Bundles.new(5)
  pair = bundles.join(0, 3)
  triple = bundles.join(4, pair)
  expect bundles.unpack([triple, 1]).sorted() == [0, 1, 3, 4]
  expect bundles.unpack([pair]).sorted() == [0, 3]
}
