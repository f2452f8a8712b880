// Keeps the box and the lowest score of each connected group of windows, as groups are joined.

import ./image { Grid, Rect }

// A place where the picture changed noticeably.
pub data Region {
  // The smallest rectangle around a connected group of windows that fell below the threshold.
  box: Rect,
  // The score of the worst window in the group.
  lowest_score: F64,
}

// Some connected windows. Its bounds are those of their top left corners, and are inclusive.
pub data Group {
  left: Size,
  top: Size,
  right: Size,
  bottom: Size,
  // The column of the leftmost window in the top row.
  first: Size,
  lowest_score: F32,
}

inline fn Group.absorb(edit self, other: Group) {
  is_earlier = (other.top < @top) | ((other.top == @top) & (other.first < @first))
  @first = if is_earlier { other.first } else { @first }
  @left = min(@left, other.left)
  @top = min(@top, other.top)
  @right = max(@right, other.right)
  @bottom = max(@bottom, other.bottom)
  @lowest_score = if other.lowest_score < @lowest_score {
    other.lowest_score
  } else {
    @lowest_score
  }
}

// A union-find forest. A group goes by the index of any of its nodes, and its root has its bounds.
pub type Groups { nodes: List<Node> = [] }

// A root is its own parent, and any other node comes after its parent.
type Node { parent: Size, group: Group }

pub fn Groups.new() -> Groups { Groups {} }

// Starts a new group, and returns its index.
pub inline fn Groups.add(edit self, group: Group) -> Size {
  @nodes.push(Node { parent: @nodes.size, group })
  @nodes.size - 1
}

// Adds more windows to a group, and returns its root.
pub inline fn Groups.grow(edit self, index: Size, more: Group) -> Size {
  root = @root(index)
  @nodes[root].group.absorb(more)
  root
}

pub inline fn Groups.join(edit self, a: Size, b: Size) {
  (a_root, b_root) = (@root(a), @root(b))
  if a_root == b_root { return }

  (kept, joined) = (min(a_root, b_root), max(a_root, b_root))
  @nodes[joined].parent = kept
  @nodes[kept].group.absorb(@nodes[joined].group)
}

inline fn Groups.root(edit self, index: Size) -> Size {
  var at = index
  while @nodes[at].parent < at {
    decreases at

    parent = @nodes[at].parent
    @nodes[at].parent = @nodes[parent].parent
    at = parent
  }

  at
}

// Takes in other groups, and returns what has been added to their indexes.
pub fn Groups.append(edit self, other: Groups) -> Size {
  offset = @nodes.size
  @nodes.extend(other.nodes)
  for edit node in @nodes[offset..] { node.parent += offset }
  offset
}

// Returns a region for each group, in the reading order of their first windows.
pub fn Groups.regions(self, grid: Grid) -> List<Region> {
  var roots = List<Size>()
  for i, node in @nodes {
    if node.parent == i { roots.push(i) }
  }

  roots.sort_by_int(i => @nodes[i].group.top * grid.across + @nodes[i].group.first)
  roots.map(i => {
    group = @nodes[i].group
    width = group.right - group.left + grid.window_width
    height = group.bottom - group.top + grid.window_height
    box = Rect { left: group.left, top: group.top, width, height }
    Region { box, lowest_score: F64(group.lowest_score) }
  })
}
