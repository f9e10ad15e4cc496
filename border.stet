// A ring's border, whose first items end up as the bottom edge. It's read and written as one list,
// but may be kept as two. The edge then neither holds room for the rest, nor has to be copied out,
// which would take more memory than the whole table's edges do.

internal data Border<T> { start: List<T>, rest: List<T> }

internal spec fn Border.items(self) -> [T] {
  opaque

  claim result.size == @start.size + @rest.size

  @start + @rest
}

internal spec fn Border.is_like(self, other: Border<T>) -> Bool {
  @start.size == other.start.size and @rest.size == other.rest.size
}

// An edge may hold room for this many more items, which saves a tiny table an allocation.
const spare_items = 8

internal fn Border.new<T: Plain>(size: Size, edge_size: Size, blank: T) -> Border<T> {
  claim result.start.size >= min(edge_size, size) and result.items().size == size

  start_size = if size <= edge_size + spare_items { size } else { edge_size }
  Border { start: List.filled(start_size, blank), rest: List.filled(size - start_size, blank) }
}

internal inline fn Border.get<T: Plain>(self, at: Int) -> T {
  claim 0 <= at < @items().size and identical(result, @items()[at])

  @start.get(at) else @rest[at - @start.size]
}

internal inline fn Border.set<T: Plain>(edit self, at: Int, item: T) {
  claim 0 <= at < @items().size and @is_like(old self)
  claim identical(@items(), (old self).items().with_item_at(at, item))

  if 0 <= at < @start.size { @start[at] = item } else { @rest[at - @start.size] = item }
}

internal fn Border.into_edge(take self, size: Size) -> List<T> {
  claim if size <= @start.size { identical(result, @items()[..size]) }

  var edge = take @start
  edge.truncate(size)
  edge
}
