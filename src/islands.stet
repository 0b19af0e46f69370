// Tracks which records are connected, by union-find.
//
// The library's UnionFind edits itself on a lookup, and a search can only read its graph. This one
// keeps lookups short by always putting the smaller island under the larger.

pub type Islands { members: List<Member> = [] }

// A leader has its island's size, and a follower has a record that's nearer to the leader.
type Member = leader(Size) | follower(Size)

pub fn Islands.new() -> Islands { Islands {} }

pub fn Islands.add_record(edit self) { @members.push(:leader(1)) }

pub fn Islands.leader_of(self, record: Size) -> Size { @size_and_leader(record).1 }

pub fn Islands.connect(edit self, first: Size, second: Size) {
  (first_size, first_leader) = @size_and_leader(first)
  (second_size, second_leader) = @size_and_leader(second)
  if first_leader == second_leader { return }

  (smaller, larger) = if first_size < second_size {
    (first_leader, second_leader)
  } else {
    (second_leader, first_leader)
  }

  @members[smaller] = :follower(larger)
  @members[larger] = :leader(first_size + second_size)
}

fn Islands.size_and_leader(self, record: Size) -> (Size, Size) {
  var at = record
  loop {
    match @members[at] {
      :leader(size) => return (size, at)
      :follower(nearer) => at = nearer
    }
  }
}
