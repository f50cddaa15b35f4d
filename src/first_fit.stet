// Finds the first page that has enough room, without looking at every page.

// A binary tree in a list. Node n's children are 2n and 2n + 1, the second half of the list has the
// leaves, and every other node has the most room of any leaf below it.
pub type FirstFit { nodes: List<u32> }

pub fn FirstFit.new(rooms: [u32]) -> FirstFit {
  var leaves = 1
  while leaves < rooms.size { leaves *= 2 }
  var nodes = List.filled(2 * leaves, u32(0))
  nodes[leaves..leaves + rooms.size].copy_from(rooms)
  for node in reverse 1..leaves { nodes[node] = max(nodes[2 * node], nodes[2 * node + 1]) }
  FirstFit { nodes }
}

fn FirstFit.leaves(self) -> Int { @nodes.size / 2 }

// An index that has never been set has no room.
pub fn FirstFit.set(edit self, index: Size, room: u32) {
  while index >= @leaves() {
    self = FirstFit(@nodes[@leaves()..] + List.filled(@leaves(), u32(0)))
  }

  var node = @leaves() + index
  @nodes[node] = room
  while node > 1 {
    node /= 2
    @nodes[node] = max(@nodes[2 * node], @nodes[2 * node + 1])
  }
}

// Returns the lowest index that has at least this much room.
pub fn FirstFit.find(self, needed: Int) -> Int? {
  require needed > 0

  if @nodes[1] < needed { return none }
  var node = 1
  while node < @leaves() {
    node = if @nodes[2 * node] >= needed { 2 * node } else { 2 * node + 1 }
  }

  node - @leaves()
}

test "agrees with searching a plain list" (first: List<u8>, changes: List<(u8, u8)>) {
  var rooms = first.map(room => u32(room))
  var tree = FirstFit(rooms)
  for (index, room) in changes {
    rooms.grow_to(Int(index) + 1, 0)
    rooms[index] = room
    tree.set(index, room)
    for needed in [1, 100, max(Int(room), 1), Int(room) + 1] {
      expect tree.find(needed) == rooms.find_where(other => other >= needed)
    }
  }
}
