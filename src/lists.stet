// A list of shafts or treadles for each end or pick. Each different list is only kept once.
import ./factors { uses_all }

// What each number is tied to, such as each treadle's shafts. One with no entry is tied to nothing.
pub type Ties = Map<Size, List<Size>>

pub spec fn is_tied(ties: Ties, number: Size, other: Size) -> Bool {
  ties.get(number) is some(tied) and tied.has(other)
}

// The distinct lists are in the order in which their first threads came.
pub type Lists { pub readonly distinct: Set<List<Size>>, pub readonly order: List<Size> }
  claim uses_all(@order, @distinct.size)

pub fn Lists.new() -> Lists { Lists { distinct: Set(), order: [] } }

pub fn Lists.size(self) -> Size { @order.size }
pub fn Lists.get(self, thread: Size) -> [Size] { @distinct.key_at(@order[thread]) }

pub fn Lists.push(edit self, list: [Size]) {
  claim @size() == old @size() + 1 and @get(old @size()) == list
  claim every thread in 0..old @size() { @get(thread) == (old self).get(thread) }

  @order.push(enter(edit @distinct, list))
}

fn enter(edit distinct: Set<List<Size>>, list: [Size]) -> Size {
  claim result < distinct.size and distinct.key_at(result) == list
  claim distinct.size == max(old distinct.size, result + 1) <= old distinct.size + 1
  claim every i in 0..old distinct.size { distinct.key_at(i) == (old distinct).key_at(i) }

  if distinct.position(list) is some(position) { return position }

  distinct.add(list)
  distinct.size - 1
}

// Returns the numbers that are in any list.
pub fn Lists.numbers(self) -> Set<Size> {
  claim every thread in 0..@size() {
    every number in @get(thread) { result.has(number) }
  }

  var numbers = Set<Size>()
  for i in 0..@distinct.size { numbers.extend(@distinct.key_at(i)) }
  numbers
}

// Ties each number to the positions of the distinct lists that have it.
pub fn Lists.positions(self) -> Ties {
  claim every i in 0..@distinct.size {
    every number: Size {
      is_tied(result, number, i) == @distinct.key_at(i).has(number)
    }
  }

  var ties: Ties = Map()
  for i in 0..@distinct.size {
    invariant every number: Size {
      every k: Size {
        is_tied(ties, number, k) == (k < i and @distinct.key_at(k).has(number))
      }
    }

    tie_all(edit ties, @distinct.key_at(i), i)
  }

  ties
}

// Replaces each list with all that its numbers are tied to.
pub fn Lists.through(self, ties: Ties) -> Lists {
  claim result.size() == @size()
  claim every thread in 0..@size() { is_all_tied_to(result.get(thread), @get(thread), ties) }

  var distinct = Set<List<Size>>(), positions = List<Size>()
  for i in 0..@distinct.size {
    positions.push(enter(edit distinct, tied_to(@distinct.key_at(i), ties)))
  }

  Lists { distinct, order: @order.map(i => positions[i]) }
}

// Returns how many ties `through` would follow.
pub fn Lists.cost_through(self, ties: Ties) -> Int {
  @distinct.map(list => list.sum(number => ties.get(number)?.size else 0)).sum()
}

// Returns all that any of the numbers is tied to, once each and in ascending order.
pub fn tied_to(numbers: [Size], ties: Ties) -> List<Size> {
  claim is_all_tied_to(result, numbers, ties)

  var all = List<Size>()
  for number in numbers {
    if ties.get(number) is some(tied) { all.extend(tied) }
  }

  all.sort()
  all.dedup()
  all
}

pub spec fn is_all_tied_to(found: [Size], numbers: [Size], ties: Ties) -> Bool {
  every other: Size {
    found.has(other) == any number in numbers { is_tied(ties, number, other) }
  }
}

// Returns the same ties as seen from their other side, such as each shaft's treadles.
pub fn inverse(ties: Ties) -> Ties {
  claim every a: Size {
    every b: Size { is_tied(result, a, b) == is_tied(ties, b, a) }
  }

  var inverted: Ties = Map()
  for number, tied in ties {
    invariant every a: Size {
      every b: Size {
        is_tied(inverted, a, b) == (is_tied(ties, b, a) and not _rest.has(b))
      }
    }

    tie_all(edit inverted, tied, number)
  }

  inverted
}

fn tie_all(edit ties: Ties, numbers: [Size], other: Size) {
  claim every a: Size {
    every b: Size {
      is_tied(ties, a, b) == (is_tied(old ties, a, b) or (numbers.has(a) and b == other))
    }
  }

  for i, number in numbers {
    invariant every a: Size {
      every b: Size {
        is_tied(ties, a, b) == (is_tied(old ties, a, b) or (numbers[..i].has(a) and b == other))
      }
    }

    ties.get_or_insert(number, []).push(other)
  }
}
