// A list of shafts or treadles for each end or pick. Each different list is only kept once.
import ./factors { uses_all }

// What each number is tied to, such as each treadle's shafts. One with no entry is tied to nothing.
pub type Ties = Map<Size, List<Size>>

// The distinct lists are in the order in which their first threads came.
pub type Lists { pub readonly distinct: Set<List<Size>>, pub readonly order: List<Size> }
  claim uses_all(@order, @distinct.size)

pub fn Lists.new() -> Lists { Lists { distinct: Set(), order: [] } }

pub fn Lists.size(self) -> Size { @order.size }
pub fn Lists.get(self, thread: Size) -> [Size] { @distinct.key_at(@order[thread]) }

pub fn Lists.push(edit self, list: [Size]) { @order.push(enter(edit @distinct, list)) }

fn enter(edit distinct: Set<List<Size>>, list: [Size]) -> Size {
  if distinct.position(list) is some(position) { return position }

  distinct.add(list)
  distinct.size - 1
}

// Returns the numbers that are in any list.
pub fn Lists.numbers(self) -> Set<Size> {
  var numbers = Set<Size>()
  for i in 0..@distinct.size { numbers.extend(@distinct.key_at(i)) }
  numbers
}

// Replaces each list with all that its numbers are tied to.
pub fn Lists.through(self, ties: Ties) -> Lists {
  var distinct = Set<List<Size>>(), positions = List<Size>()
  for i in 0..@distinct.size {
    positions.push(enter(edit distinct, tied_to(@distinct.key_at(i), ties)))
  }

  Lists { distinct, order: @order.map(i => positions[i]) }
}

// Returns how many ties `through` would follow.
pub fn Lists.cost_through(self, ties: Ties) -> Int {
  @distinct.map(list => list.sum(number => ties.get(number)?.size else 0)).sum()
}

// Returns all that any of the numbers is tied to, once each and in ascending order.
pub fn tied_to(numbers: [Size], ties: Ties) -> List<Size> {
  var all = List<Size>()
  for number in numbers {
    if ties.get(number) is some(tied) { all.extend(tied) }
  }

  all.sort()
  all.dedup()
  all
}

// Returns the same ties as seen from their other side, such as each shaft's treadles.
pub fn inverse(ties: Ties) -> Ties {
  var inverted: Ties = Map()
  for number, tied in ties {
    for other in tied { inverted.get_or_insert(other, []).push(number) }
  }

  inverted
}
