// Finds the first page that has enough room, without looking at every page.

// A binary tree in a list. Node n's children are 2n and 2n + 1, the second half of the list has the
// leaves, and every other node has the most room of any leaf below it.
pub type FirstFit { nodes: List<u32> }
  claim @nodes.size >= 2 and @nodes.size % 2 == 0
  claim every node in 1..@nodes.size / 2 { has_most_room(@nodes, node) }

spec fn has_most_room(nodes: [u32], node: Int) -> Bool {
  0 <= node < nodes.size / 2 and nodes[node] == max(nodes[2 * node], nodes[2 * node + 1])
}

pub fn FirstFit.room(self, index: Int) -> u32 {
  if 0 <= index < @nodes.size / 2 { @nodes[@nodes.size / 2 + index] } else { 0 }
}

pub fn FirstFit.new(rooms: [u32]) -> FirstFit {
  claim every index: Size { result.room(index) == (rooms.get(index) else 0) }

  var leaves = 1
  while leaves < rooms.size { leaves *= 2 }
  var nodes = List.filled(2 * leaves, u32(0))
  nodes[leaves..leaves + rooms.size].copy_from(rooms)
  for node in reverse 1..leaves { nodes[node] = max(nodes[2 * node], nodes[2 * node + 1]) }
  FirstFit { nodes }
}

fn FirstFit.leaves(self) -> Int { @nodes.size / 2 }

// An index that has never been set has no room.
pub fn FirstFit.set(edit self, index: Size, room: u32) {
  claim every other: Size {
    @room(other) == if other == index { room } else { (old self).room(other) }
  }

  while index >= @leaves() {
    invariant every other: Size { @room(other) == (old self).room(other) }

    self = FirstFit(@nodes[@leaves()..] + List.filled(@leaves(), u32(0)))
  }

  var node = @leaves() + index
  @nodes[node] = room
  while node > 1 {
    invariant every other in 1..@nodes.size / 2 {
      other == node / 2 or has_most_room(@nodes, other)
    }

    node /= 2
    @nodes[node] = max(@nodes[2 * node], @nodes[2 * node + 1])
  }
}

// Returns the lowest index that has at least this much room.
pub fn FirstFit.find(self, needed: Int) -> Int? {
  require needed > 0
  claim if result is some(index) { @room(index) >= needed }

  if @nodes[1] < needed { return none }
  var node = 1
  while node < @leaves() {
    // Some leaf below this node has enough room.
    invariant 1 <= node < @nodes.size and @nodes[node] >= needed

    node = if @nodes[2 * node] >= needed { 2 * node } else { 2 * node + 1 }
  }

  node - @leaves()
}

test "agrees with searching a plain list" (first: List<u8>, changes: List<(u8, u8)>) {
  var rooms = first.map(room => u32(room))
  var tree = FirstFit(rooms)
  for (index, room) in changes {
    rooms.grow_to(Int(index) + 1, 0)
    rooms[index] = room
    tree.set(index, room)
    for needed in [1, 100, max(Int(room), 1), Int(room) + 1] {
      expect tree.find(needed) == rooms.find_where(other => other >= needed)
    }
  }
}
