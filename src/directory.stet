// A set of names that's kept in order, for the list of rooms. Each change to the lobby copies it,
// which rules out a SortedSet. So it's a tree whose copies share their nodes.
import ./command { Name }

pub type Directory { root: Tree = none }

type Tree = Frozen<Node>?

// No node is below one of lower rank. Ranks are random, so no choice of names makes the tree deep.
type Node { name: Name, rank: Int, before: Tree, after: Tree, size: Size }
  claim every other in names_in(@before) { other < @name }
  claim every other in names_in(@after) { @name < other }
  claim @size == names_in(@before).size + 1 + names_in(@after).size

pub fn Directory.new() -> Directory { Directory {} }

pub fn Directory.size(self) -> Size {
  claim result == @names().size

  size_of(@root)
}

pub fn Directory.first(self, count: Size) -> List<Name> {
  claim result == @names().first_items(count)

  var names = List<Name>()
  collect(@root, count, edit names)
  names
}

// Adds the name or removes it, if need be.
pub fn Directory.update(edit self, name: Name, is_listed: Bool) {
  claim every other: Name {
    @names().has(other) == if other == name { is_listed } else { (old self).names().has(other) }
  }

  if has(@root, name) == is_listed { return }
  @root = if is_listed { insert(@root, name, Random.below(1 << 32)) } else { remove(@root, name) }
}

fn node(name: Name, rank: Int, take before: Tree, take after: Tree) -> Tree {
  proved require every other in names_in(before) { other < name }
  proved require every other in names_in(after) { name < other }

  size = size_of(before) + 1 + size_of(after)
  Frozen.of(Node { name, rank, before, after, size })
}

fn size_of(tree: Tree) -> Size { tree?.size else 0 }

fn has(tree: Tree, name: Name) -> Bool {
  claim result == names_in(tree).has(name)

  top = tree else return false
  name == top.name or has(if name < top.name { top.before } else { top.after }, name)
}

// Adds the tree's names in order, until there are `count`.
fn collect(tree: Tree, count: Size, edit names: List<Name>) {
  proved require names.size <= count
  claim names == (old names + names_in(tree)).first_items(count)

  top = tree else return
  collect(top.before, count, edit names)
  if names.size == count { return }
  names.push(top.name)
  collect(top.after, count, edit names)
}

fn insert(tree: Tree, name: Name, rank: Int) -> Tree {
  proved require not names_in(tree).has(name)
  claim every other: Name {
    names_in(result).has(other) == (other == name or names_in(tree).has(other))
  }

  if tree is some(top) and top.rank > rank {
    return if name < top.name {
      node(top.name, top.rank, insert(top.before, name, rank), top.after)
    } else {
      node(top.name, top.rank, top.before, insert(top.after, name, rank))
    }
  }

  (before, after) = split(tree, name)
  node(name, rank, before, after)
}

fn remove(tree: Tree, name: Name) -> Tree {
  claim every other: Name {
    names_in(result).has(other) == (other != name and names_in(tree).has(other))
  }

  top = tree else return none
  if name == top.name { return merge(top.before, top.after) }
  if name < top.name {
    node(top.name, top.rank, remove(top.before, name), top.after)
  } else {
    node(top.name, top.rank, top.before, remove(top.after, name))
  }
}

// Returns the names that come before this one, and those that come after it.
fn split(tree: Tree, name: Name) -> (Tree, Tree) {
  proved require not names_in(tree).has(name)
  claim names_in(result.0) + names_in(result.1) == names_in(tree)
  claim every other in names_in(result.0) { other < name }
  claim every other in names_in(result.1) { name < other }

  top = tree else return (none, none)
  if name < top.name {
    (before, after) = split(top.before, name)
    (before, node(top.name, top.rank, after, top.after))
  } else {
    (before, after) = split(top.after, name)
    (node(top.name, top.rank, top.before, before), after)
  }
}

fn merge(before: Tree, after: Tree) -> Tree {
  proved require every early in names_in(before) {
    every late in names_in(after) { early < late }
  }

  claim names_in(result) == names_in(before) + names_in(after)

  left = before else return after
  right = after else return before
  if left.rank > right.rank {
    node(left.name, left.rank, left.before, merge(left.after, after))
  } else {
    node(right.name, right.rank, merge(before, right.before), right.after)
  }
}

// ## The rules, as the claims state them

pub spec fn Directory.names(self) -> [Name] { names_in(@root) }

spec fn names_in(tree: Tree) -> [Name] {
  claim every later in 0..result.size {
    every at in 0..later { result[at] < result[later] }
  }

  top = tree else return []
  names_in(top.before) + [top.name] + names_in(top.after)
}
