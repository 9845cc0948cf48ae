// Keeps the numbers below some size in sets, which can be joined but never split.

// Each set is named after one of its members, and the other members' lists are empty.
pub type Partition { names: List<Size>, members: List<List<Size>> }
  claim @members.size == @names.size
  claim every at, name in @names { name < @members.size and @members[name].has(at) }
  claim every name, set in @members {
    every at in set { at < @names.size and @names[at] == name }
  }

pub fn Partition.size(self) -> Size { @names.size }

pub spec fn Partition.are_together(self, one: Size, other: Size) -> Bool {
  one < @names.size and other < @names.size and @names[one] == @names[other]
}

pub fn Partition.new(size: Size) -> Partition {
  claim result.size() == size
  claim every one in 0..size {
    every other in 0..size { result.are_together(one, other) == (one == other) }
  }

  Partition { names: List.filled_by(size, at => at), members: List.filled_by(size, at => [at]) }
}

pub fn Partition.join(edit self, one: Size, other: Size) {
  require one < @size() and other < @size()
  claim @size() == old @size()

  // The two sets become one, and no others change.
  claim every first in 0..@size() {
    every second in 0..@size() {
      @are_together(first, second)
        == old (@are_together(first, second)
          or (@are_together(first, one) and @are_together(second, other))
          or (@are_together(first, other) and @are_together(second, one)))
    }
  }

  (left, right) = (@names[one], @names[other])
  if left == right { return }

  // Renaming the smaller set keeps a long run of joins quick.
  (kept, lost) = if @members[left].size >= @members[right].size {
    (left, right)
  } else {
    (right, left)
  }

  moved = replace(edit @members[lost], [])
  for at in moved { @names[at] = kept }
  @members[kept].extend(moved)
}

// The sets of two or more, each in rising order, and in the order of their first members.
pub fn Partition.shared_sets(self) -> List<List<Size>> {
  claim every set in result {
    every one in set {
      one < @size() and every other: Size { set.has(other) == @are_together(one, other) }
    }
  }

  claim every set in result {
    set.size > 1 and every index in 1..set.size { set[index - 1] < set[index] }
  }

  claim every one in 0..@size() {
    every other in 0..one {
      if @are_together(one, other) {
        any set in result { set.has(one) }
      }
    }
  }

  var by_name = Map<Size, List<Size>>()
  for at, name in @names {
    invariant every earlier in 0..at { by_name.has(@names[earlier]) }
    invariant every key, set in by_name {
      every one: Size { set.has(one) == (one < at and @names[one] == key) }
        and every index in 1..set.size { set[index - 1] < set[index] }
    }

    by_name.get_or_insert(name, []).push(at)
  }

  by_name.values().filter(set => set.size > 1)
}
