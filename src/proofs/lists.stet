// A fact about lists that the proofs about the store need.

pub proof fn same_members_once<T: Exact>(a: [T], b: [T]) {
  require a.all_distinct(it => it) and b.all_distinct(it => it)
  require (every it in a { b.has(it) }) and every it in b { a.has(it) }
  claim is_permutation(a, b)
}
