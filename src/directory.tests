fn depth(tree: Tree) -> Int {
  top = tree else return 0
  1 + max(depth(top.before), depth(top.after))
}

test "names that come and go in order don't make the tree deep" {
  var names = List.filled_by(10_000, at => Name(at.zero_pad(16))), directory = Directory()
  if each(true, false) { names.reverse() }
  for name in names { directory.update(name, is_listed: true) }
  expect directory.size() == 10_000 and depth(directory.root) < 60

  for name in names[..5000] { directory.update(name, is_listed: false) }
  expect directory.size() == 5000 and depth(directory.root) < 60
  expect directory.first(20) == names[5000..].sorted()[..20]
}
