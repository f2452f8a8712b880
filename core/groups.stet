// Keeps the box and the lowest score of each connected group of windows, as groups are joined.

import ./image { Grid, Rect }
import ./model { Verdicts }

// A place where the picture changed noticeably.
pub data Region {
  // The smallest rectangle around a connected group of flagged windows.
  box: Rect,
  // The score of the worst window in the group.
  lowest_score: F64,
}

// Some connected windows. Its bounds are those of their top left corners, and are inclusive.
pub data Group {
  left: Size,
  top: Size,
  right: Size,
  bottom: Size,
  // The column of the leftmost window in the top row.
  first: Size,
  lowest_score: F32,
}

pub spec fn Group.covers(self, x: Int, y: Int) -> Bool {
  @left <= x <= @right and @top <= y <= @bottom
}

spec fn Group.contains(self, other: Group) -> Bool {
  @left <= other.left and @top <= other.top and other.right <= @right and other.bottom <= @bottom
}

// Whether its bounds are those of some flagged windows.
pub spec fn Group.is_tight(self, verdicts: Verdicts) -> Bool {
  verdicts.reach_each_side(@left, @top, @right, @bottom) and @left <= @first <= @right
}

inline fn Group.absorb(edit self, other: Group) {
  claim @contains(old self) and @contains(other)
  claim every verdicts: Verdicts {
    if (old self).is_tight(verdicts) and other.is_tight(verdicts) { @is_tight(verdicts) }
  }

  is_earlier = (other.top < @top) | ((other.top == @top) & (other.first < @first))
  @first = if is_earlier { other.first } else { @first }
  @left = min(@left, other.left)
  @top = min(@top, other.top)
  @right = max(@right, other.right)
  @bottom = max(@bottom, other.bottom)
  @lowest_score = if other.lowest_score < @lowest_score {
    other.lowest_score
  } else {
    @lowest_score
  }
}

// A union-find forest. A group goes by the index of any of its nodes, and its root has its bounds.
pub type Groups { nodes: List<Node> = [] }
  // A root is its own parent. Any other node comes after its parent, and is within its bounds.
  claim every i, node in @nodes {
    node.parent <= i and @nodes[node.parent].group.contains(node.group)
  }

type Node { parent: Size, group: Group }

pub spec fn Groups.size(self) -> Int { @nodes.size }

// Whether the window at x, y is within some group's bounds.
pub spec fn Groups.covers(self, x: Int, y: Int) -> Bool {
  opaque

  any node in @nodes { node.group.covers(x, y) }
}

pub spec fn Groups.are_tight(self, verdicts: Verdicts) -> Bool {
  opaque

  every node in @nodes { node.group.is_tight(verdicts) }
}

// Whether every index still works, and no window has been lost.
pub spec fn Groups.keep(self, earlier: Groups) -> Bool {
  @size() >= earlier.size() and every x: Int {
    every y: Int {
      if earlier.covers(x, y) { @covers(x, y) }
    }
  }
}

// Whether these are the earlier groups with more windows, and with no needless room.
pub spec fn Groups.have_added(self, earlier: Groups, more: Group) -> Bool {
  @keep(earlier)
    and (every x in more.left..more.right + 1 {
      every y in more.top..more.bottom + 1 { @covers(x, y) }
    })
    and every verdicts: Verdicts {
      if earlier.are_tight(verdicts) and more.is_tight(verdicts) { @are_tight(verdicts) }
    }
}

// The same, with no more windows.
pub spec fn Groups.are_regrouped(self, earlier: Groups) -> Bool {
  @keep(earlier) and every verdicts: Verdicts {
    if earlier.are_tight(verdicts) { @are_tight(verdicts) }
  }
}

pub fn Groups.new() -> Groups {
  claim every verdicts: Verdicts { result.are_tight(verdicts) }

  Groups {}
}

// Starts a new group, and returns its index.
pub inline fn Groups.add(edit self, group: Group) -> Size {
  claim result < @size() and @have_added(old self, group)

  @nodes.push(Node { parent: @nodes.size, group })
  @nodes.size - 1
}

// Adds more windows to a group, and returns its root.
pub inline fn Groups.grow(edit self, index: Size, more: Group) -> Size {
  proved require index < @size()

  claim result < @size() and @have_added(old self, more)

  root = @root(index)
  @nodes[root].group.absorb(more)
  root
}

pub inline fn Groups.join(edit self, a: Size, b: Size) {
  proved require a < @size(), b < @size()

  claim @are_regrouped(old self)

  (a_root, b_root) = (@root(a), @root(b))
  if a_root != b_root {
    (kept, joined) = (min(a_root, b_root), max(a_root, b_root))
    @nodes[joined].parent = kept
    @nodes[kept].group.absorb(@nodes[joined].group)
  }

  proof have_grown(self, old self, min(a_root, b_root), (old @nodes)[max(a_root, b_root)].group)
}

// Node `at` has taken in more windows, and the others have the bounds that they had.
proof fn have_grown(now: Groups, earlier: Groups, at: Int, more: Group) {
  require earlier.size() <= now.size(), 0 <= at < now.size(), now.nodes[at].group.contains(more)
  require every i in 0..earlier.size() { now.nodes[i].group.contains(earlier.nodes[i].group) }

  claim now.keep(earlier)
  claim every x in more.left..more.right + 1 {
    every y in more.top..more.bottom + 1 { now.covers(x, y) }
  }
}

inline fn Groups.root(edit self, index: Size) -> Size {
  proved require index < @size()

  claim result < @size() == (old self).size() and @nodes[result].parent == result
  claim every i, node in old @nodes {
    identical(@nodes[i].group, node.group) and (@nodes[i].parent == i) == (node.parent == i)
  }

  var at = index
  while @nodes[at].parent < at {
    decreases at

    parent = @nodes[at].parent
    @nodes[at].parent = @nodes[parent].parent
    at = parent
  }

  at
}

// Takes in other groups, and returns what has been added to their indexes.
pub fn Groups.append(edit self, other: Groups) -> Size {
  claim result == (old self).size() and @size() == result + other.size()
  claim @keep(old self) and @keep(other)
  claim every verdicts: Verdicts {
    if (old self).are_tight(verdicts) and other.are_tight(verdicts) { @are_tight(verdicts) }
  }

  offset = @nodes.size
  @nodes.extend(other.nodes)
  for edit node in @nodes[offset..] { node.parent += offset }
  offset
}

pub spec fn Groups.lie_in(self, grid: Grid) -> Bool {
  every node in @nodes {
    spec group = node.group
    group.left <= group.first <= group.right < grid.across and group.top <= group.bottom < grid.down
  }
}

pub spec fn is_in_box(x: Int, y: Int, grid: Grid, box: Rect) -> Bool {
  box.left <= x <= box.left + box.width - grid.window_width
    and box.top <= y <= box.top + box.height - grid.window_height
}

// Returns a region for each group, in the reading order of their first windows.
pub fn Groups.regions(self, grid: Grid) -> List<Region> {
  proved require @lie_in(grid), grid.across * grid.down <= image.max_pixels

  claim every verdicts: Verdicts {
    if @are_tight(verdicts) and verdicts.pair.grid_is(grid) {
      every region in result { verdicts.fill(region.box) }
    }
  }

  claim every x: Int {
    every y: Int {
      if @covers(x, y) {
        any region in result { is_in_box(x, y, grid, region.box) }
      }
    }
  }

  // Each root's region, after the number of its first window.
  var found = List<(Int, Region)>()
  for i, node in @nodes {
    invariant every entry in found {
      any other in @nodes { entry.1.box == other.group.box(grid) }
    }

    invariant every done in 0..i {
      any entry in found { is_around(entry.1.box, @nodes[done].group, grid) }
    }

    if node.parent != i { continue }
    root = node.group
    region = Region { box: root.box(grid), lowest_score: F64(root.lowest_score) }
    found.push((root.top * grid.across + root.first, region))
  }

  found.sort_by_int(entry => entry.0)

  found.map(entry => entry.1)
}

spec fn is_around(box: Rect, group: Group, grid: Grid) -> Bool {
  is_in_box(group.left, group.top, grid, box) and is_in_box(group.right, group.bottom, grid, box)
}

inline fn Group.box(self, grid: Grid) -> Rect {
  width = @right - @left + grid.window_width
  Rect { left: @left, top: @top, width, height: @bottom - @top + grid.window_height }
}
