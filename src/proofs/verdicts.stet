// Why a year's fate in a Library, once it's put in words, is true of the saved rows.
part of outlooks

proof fn tells_the_truth(
  shelves: Library,
  title: Title,
  canceled: Set<ContractId>,
  year: Int,
  said: Verdict,
) {
  require title.is_copy_of(shelves.db, shelves.horizon)
    and Int.min_value() <= year <= Int.max_value()
  require said.words(shelves.db, fate_of(title.holding.sources, canceled, year))
  claim said.is_true_of(shelves.db, shelves.horizon.year, canceled, title.id, year)

  title.has_true_cover(shelves.db, shelves.horizon.year, year)
  title.has_true_fate(shelves.db, shelves.horizon.year, canceled, year)
}

spec fn Verdict.words(self, db: State, fate: Fate) -> Bool {
  match fate {
    :subscribed(id) => @outcome is :subscribed and @names(db, id)
    :owned(id) => @outcome is :owned and @names(db, id)
    :lost(id) => @outcome is :lost and @names(db, id)
    :not_held => @outcome is :not_held and @contract == ""
  }
}

spec fn is_on_record(shelves: Library, fate: Fate) -> Bool {
  match fate {
    :subscribed(id) | :owned(id) | :lost(id) => shelves.contracts.has(id)
    :not_held => true
  }
}

proof fn names_a_saved_contract(
  shelves: Library,
  title: Title,
  canceled: Set<ContractId>,
  year: Int,
) {
  require title.is_copy_of(shelves.db, shelves.horizon)
    and Int.min_value() <= year <= Int.max_value()
  claim is_on_record(shelves, fate_of(title.holding.sources, canceled, year))

  title.has_true_cover(shelves.db, shelves.horizon.year, year)
}
