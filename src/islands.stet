// Tracks which records are connected, by union-find.
//
// The library's UnionFind edits itself on a lookup, and a search can only read its graph. This one
// keeps lookups short by always putting the smaller island under the larger.

must not panic

pub type Islands {
  members: List<Member> = [],
  // Where following each record ends up.
  pub readonly leaders: ProofOnly<List<Size>> = proof_only([]),
  // The size of each record's island when it last led one. It rises along the way to a leader.
  sizes: ProofOnly<List<Size>> = proof_only([]),
}
  claim @leaders.size == @members.size
  claim every leader in @leaders { @members.get(leader) is some(:leader(_)) }
  claim every record, member in @members {
    match member {
      :leader(size) => @leaders.get(record) == record and size == @leaders.count_of(record)
      :follower(nearer) => nearer < @members.size and @leaders.get(nearer) == @leaders.get(record)
    }
  }
  claim @sizes.size == @members.size and every size in @sizes { 1 <= size <= @members.size }
  claim every record, member in @members {
    match member {
      :leader(size) => @sizes[record] == size
      :follower(nearer) => @sizes[record] < @sizes[nearer]
    }
  }

// A leader has its island's size, and a follower has a record that's nearer to the leader.
type Member = leader(Size) | follower(Size)

pub fn Islands.new() -> Islands {
  claim result.leaders.is_empty()

  Islands {}
}

pub fn Islands.add_record(edit self) {
  claim @leaders == old @leaders + [old @leaders.size]

  @leaders = proof_only(@leaders + [@members.size])
  @sizes = proof_only(@sizes + [1])
  @members.push(:leader(1))
}

pub fn Islands.leader_of(self, record: Size) -> Size {
  proved require record < @leaders.size
  claim result == @leaders[record]

  @size_and_leader(record).1
}

pub fn Islands.connect(edit self, first: Size, second: Size) {
  proved require first < @leaders.size and second < @leaders.size
  claim @leaders.size == old @leaders.size and @leaders[first] == @leaders[second]

  // No island is split.
  claim every a in 0..@leaders.size {
    every b in 0..@leaders.size {
      if (old @leaders)[a] == (old @leaders)[b] { @leaders[a] == @leaders[b] }
    }
  }

  (first_size, first_leader) = @size_and_leader(first)
  (second_size, second_leader) = @size_and_leader(second)
  if first_leader == second_leader { return }

  (smaller, larger) = if first_size < second_size {
    (first_leader, second_leader)
  } else {
    (second_leader, first_leader)
  }

  proof merging_counts(@leaders, smaller, larger)
  @members[smaller] = :follower(larger)
  @members[larger] = :leader(first_size + second_size)
  @leaders = proof_only(merged(@leaders, smaller, larger))
  @sizes = proof_only(@sizes.with_item_at(larger, first_size + second_size))
}

fn Islands.size_and_leader(self, record: Size) -> (Size, Size) {
  proved require record < @leaders.size
  claim result.1 == @leaders[record] and result.0 == @leaders.count_of(result.1)
  claim terminates

  var at = record
  loop {
    decreases @members.size - @sizes[at]

    match @members[at] {
      :leader(size) => return (size, at)
      :follower(nearer) => at = nearer
    }
  }
}

spec fn merged(leaders: [Size], from: Size, into: Size) -> [Size] {
  leaders.map(leader => if leader == from { into } else { leader })
}

proof fn merging_counts(leaders: [Size], from: Size, into: Size) {
  require from != into

  spec after = merged(leaders, from, into)

  claim after.count_of(into) == leaders.count_of(from) + leaders.count_of(into)
  claim every other: Size {
    other == from or other == into or after.count_of(other) == leaders.count_of(other)
  }
}
