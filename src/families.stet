// A set of lists that share their tails, so that it can be vast and still be cheap to build.

pub type Family = Frozen<Node>

pub type Node = end | item(Size, Frozen<Node>) | either(Frozen<Node>, Frozen<Node>)

pub spec fn holds(family: Node, items: [Size]) -> Bool {
  match family {
    :end => items.size == 0
    :item(first, rest) => items.size > 0 and items[0] == first and holds(rest.value, items[1..])
    :either(a, b) => holds(a.value, items) or holds(b.value, items)
  }
}

// Returns the family whose one list is empty.
pub fn of_empty_list() -> Family { Frozen.of(Node.end) }

// Puts an item at the start of every list.
pub fn with_first(first: Size, take rest: Family) -> Family { Frozen.of(Node.item(first, rest)) }

pub fn union(take a: Family, take b: Family) -> Family { Frozen.of(Node.either(a, b)) }

// The lists that have this start, and go on as one of `rest` does.
data Branch { start: List<Size>, rest: Family }

spec fn Branch.has(self, items: [Size]) -> Bool {
  @start.is_prefix_of(items) and holds(@rest.value, items[@start.size..])
}

spec fn is_among(lists: [List<Size>], pending: [Branch], items: [Size]) -> Bool {
  lists.has(items) or any branch in pending { branch.has(items) }
}

// Returns the lists. One that was put in twice comes out twice.
pub fn list_all(family: Family) -> List<List<Size>> {
  claim every items: List<Size> { result.has(items) == holds(family.value, items) }

  // A family can be as deep as an event is large, which is too deep for recursion.
  var lists = List<List<Size>>(), pending: List<Branch> = [Branch { start: [], rest: family }]
  while pending.pop() is some(branch) {
    invariant every items: List<Size> {
      holds(family.value, items) == is_among(lists, pending, items)
    }

    follow(branch, edit lists, edit pending)
  }

  lists
}

fn follow(branch: Branch, edit lists: List<List<Size>>, edit pending: List<Branch>) {
  claim every items: List<Size> {
    is_among(lists, pending, items)
      == (is_among(old lists, old pending, items) or branch.has(items))
  }

  match branch.rest.value {
    :end => lists.push(branch.start)
    :item(first, rest) => pending.push(Branch { start: branch.start + [first], rest })
    :either(a, b) => {
      pending.push(Branch { start: branch.start, rest: a })
      pending.push(Branch { start: branch.start, rest: b })
    }
  }
}

test "lists that share a tail each get all of it" {
  tails = union(with_first(3, of_empty_list()), of_empty_list())
  expect list_all(union(with_first(1, tails), with_first(2, tails))).sorted()
    == [[1], [1, 3], [2], [2, 3]]
}

test "a family can be very deep" {
  var family = of_empty_list()
  for item in 0..200_000 { family = union(family, with_first(item, of_empty_list())) }
  expect list_all(family).size == 200_001
}
