// Facts about lists that the proofs about the store need.
import ../state { Listed }

pub proof fn same_members_once<T: Exact>(a: [T], b: [T]) {
  require a.all_distinct(it => it) and b.all_distinct(it => it)
  require (every it in a { b.has(it) }) and every it in b { a.has(it) }
  claim is_permutation(a, b)
}

pub proof fn the_last_are_the_newest(listed: [Listed], limit: Size) {
  require listed.strictly_sorted((a, b) => a.id < b.id)
  claim listed.filter(it => listed.count(later => later.id > it.id) < limit)
    == listed[max(0, listed.size - limit)..]

  prove every i, it in listed {
    listed.count(later => later.id > it.id) == listed.size - 1 - i
  }

  // So each one before the cut has at least `limit` after it.
  cut = max(0, listed.size - limit)
  filter_none(listed[..cut], it => listed.count(later => later.id > it.id) < limit)
}
