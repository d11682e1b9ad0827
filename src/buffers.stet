// Lists whose sizes change from one orbit to the next.
//
// Each core's allocator keeps spare blocks of every size that it has seen, and a list that grows by
// itself goes through many. So these lists begin with room for a round number of items.

const least_room = 2048

pub inline fn with_room<T>(size: Size) -> List<T> {
  var list = List<T>()
  list.reserve(size.round_up(least_room))
  list
}

pub inline fn filled<T: Copy>(size: Size, value: T) -> List<T> {
  var list = with_room<T>(size)
  list.grow_by(size, value)
  list
}
