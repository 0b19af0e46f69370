// Adds up the weights and tolls of a tree, or of part of one.

// Only a tree of more than a billion links could cost enough to overflow.
pub fn add_costs(first: Int, second: Int) -> Int {
  first.checked_add(second) else panic("a tree's cost fits in an Int")
}
