// Keeps segments or points in a tree of boxes, so that a search looks at few of them.

part searches

import vectors { vec2 }
import ./boundaries { Point, Segment }
import ./boxes { Boxes, Ray, Rectangle, lanes }

// What a tree can hold. A point's two ends are the same.
internal trait Located { ends(self) -> Segment uses nothing }

internal type Tree<Item: Located + Plain> {
  internal readonly items: List<Item>,
  internal readonly nodes: List<Node>,
}
  // A node comes after its children, which is why searches end.
  claim every at, node in @nodes {
    every child in node.children {
      if child is :node(below) { below < at }
    }
  }

internal data Node { boxes: Boxes, children: [Child; lanes] }

// A case holds a position in `items` or in `nodes`.
internal type Child = nothing | item(Size) | node(Size)

internal fn Tree.new(take items: List<Item>) -> Tree<Item> {
  require not items.is_empty()

  var tree = Tree { items, nodes: [] }
  _ = tree.add_node(0, tree.items.size)
  tree
}

internal inline fn Tree.root(self) -> Size { @nodes.size - 1 }

// Adds the nodes for a range of the items, which it reorders, and returns the top one's position.
fn Tree.add_node(edit self, start: Size, end: Size) -> Size {
  require start < end <= @items.size

  claim terminates
  claim result == @nodes.size - 1
    and @nodes.size > old @nodes.size
    and @items.size == old @items.size
  decreases end - start

  // Every child but the last is a full tree, so that few lanes go to waste.
  var child_size = 1
  while child_size * lanes < end - start {
    invariant child_size == 1 or 1 < child_size < end - start

    child_size *= lanes
  }

  sort_along_spread(edit @items[start..end])
  middle = start + 2 * child_size
  if middle < end {
    sort_along_spread(edit @items[start..middle])
    sort_along_spread(edit @items[middle..end])
  }

  var node = Node { boxes: Boxes(), children: [:nothing; lanes] }
  for lane in 0..(end - start).ceil_div(child_size) {
    invariant every child in node.children {
      if child is :node(below) { below < @nodes.size }
    }

    first = start + lane * child_size
    last = min(first + child_size, end)
    if last - first == 1 {
      ends = @items[first].ends()
      node.boxes.set(lane, Rectangle.of_segment(ends.from, ends.to))
      node.children[lane] = :item(first)
    } else {
      node.boxes.set(lane, Rectangle.around(ends_of(@items[first..last])))

      // allow(deep-input): the tree is balanced, so a million items make 10 levels.
      node.children[lane] = :node(@add_node(first, last))
    }
  }

  @nodes.push(node)
  @nodes.size - 1
}

// Sorts items by their middles, in x or in y, whichever varies more.
fn sort_along_spread<Item: Located + Plain>(edit items: [Item]) {
  var low = vec2(F64.infinity(), F64.infinity()), high = -low
  for item in items {
    low = low.min(middle_of(item.ends()))
    high = high.max(middle_of(item.ends()))
  }

  is_wide = high.x - low.x >= high.y - low.y
  items.sort_by(item => if is_wide { middle_of(item.ends()).x } else { middle_of(item.ends()).y })
}

inline fn middle_of(ends: Segment) -> Point { (ends.from + ends.to) * 0.5 }

fn ends_of<Item: Located + Plain>(items: [Item]) -> List<Point> {
  List.filled_by(2 * items.size, i => {
    ends = items[i / 2].ends()
    if i % 2 == 0 { ends.from } else { ends.to }
  })
}

// Returns a summary of the items under each child, by node and then by lane. A lane that has no
// child gets `unused`, which is never joined to anything.
internal fn Tree.summaries<Item: Located + Plain, Summary: Plain>(
  self,
  unused: Summary,
  of_item: fn(Item) -> Summary,
  join: fn(Summary, Summary) -> Summary,
) -> List<[Summary; lanes]> {
  var summaries = List<[Summary; lanes]>()
  for node in @nodes {
    var own = [unused; lanes]
    for lane, child in node.children {
      match child {
        :nothing => {}
        :item(item) => own[lane] = of_item(@items[item])
        :node(below) => {
          own[lane] = summaries[below][0]
          for next in 1..lanes {
            if @nodes[below].children[next] is :nothing { break }
            own[lane] = join(own[lane], summaries[below][next])
          }
        }
      }
    }

    summaries.push(own)
  }

  summaries
}
