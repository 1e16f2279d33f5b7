// Why adding up a journal's eras gives the same figures as adding up its years.
part of holding

// The eras have each year from `first` up to `end`, once and in order.
spec fn eras_tile(eras: [Era], first: Int, end: Int) -> Bool {
  if eras.size == 0 { return first == end }
  eras[0].first == first
    and eras[eras.size - 1].end() == end
    and every i in 1..eras.size { eras[i].first == eras[i - 1].end() }
}

spec fn Era.end(self) -> Int { @first + @years }

spec fn Era.is_true_to(
  self,
  sources: [Source],
  reads: Map<Int, ReadCount>,
  years_ahead: Int,
) -> Bool {
  @years > 0
    and @end() <= 3000
    and @is_at_risk == is_at_risk(sources, @first)
    and @reads == range_list(@first, @end()).sum(year => reads.get(year - years_ahead) else 0)
    and @has_count == (any year in @first..@end() { reads.has(year - years_ahead) })
    and every year in @first..@end() { are_alike(sources, @first, year) }
}

// These three go by the eras whose first year `is_picked`.
spec fn years_of(eras: [Era], is_picked: fn(Int) -> Bool) -> Int {
  eras.sum(era => if is_picked(era.first) { era.years } else { 0 })
}

spec fn reads_of(eras: [Era], is_picked: fn(Int) -> Bool) -> Int {
  eras.sum(era => if is_picked(era.first) { era.reads } else { 0 })
}

spec fn has_count_in(eras: [Era], is_picked: fn(Int) -> Bool) -> Bool {
  eras.any(era => is_picked(era.first) and era.has_count)
}

// A question that has one answer throughout each era can be asked of just their first years.
proof fn Holding.goes_by_eras(self, is_picked: fn(Int) -> Bool) {
  require every era in @eras {
    every year in era.first..era.end() { is_picked(year) == is_picked(era.first) }
  }

  claim @years().count(is_picked) == years_of(@eras, is_picked)
  claim @reads_where(is_picked) == reads_of(@eras, is_picked)
  claim @has_count_where(is_picked) == has_count_in(@eras, is_picked)
  claim @years().any(is_picked) == @eras.any(era => is_picked(era.first))

  @adds_up(@eras.size, is_picked)
  prove every year in @first_year..=@last_year { @years()[year - @first_year] == year }
  count_range(@years(), is_picked)
  prove (years_of(@eras, is_picked) > 0) == @eras.any(era => is_picked(era.first))
}

// The step of that proof: it holds of the first `count` eras, and the years that they span.
proof fn Holding.adds_up(self, count: Int, is_picked: fn(Int) -> Bool) {
  require 0 <= count <= @eras.size
  require every era in @eras {
    every year in era.first..era.end() { is_picked(year) == is_picked(era.first) }
  }

  spec end = if count == 0 { @first_year } else { @eras[count - 1].end() }
  claim @first_year <= end
  claim range_list(@first_year, end).count(is_picked) == years_of(@eras[..count], is_picked)
  claim range_list(@first_year, end)
      .sum(year => if is_picked(year) { @reads.get(year - @years_ahead) else 0 } else { 0 })
    == reads_of(@eras[..count], is_picked)
  claim (any year in @first_year..end { is_picked(year) and @reads.has(year - @years_ahead) })
    == has_count_in(@eras[..count], is_picked)

  if count > 0 {
    @adds_up(count - 1, is_picked)
    era = @eras[count - 1]
    prove range_list(era.first, end)
        .sum(year => if is_picked(year) { @reads.get(year - @years_ahead) else 0 } else { 0 })
      == if is_picked(era.first) { era.reads } else { 0 }
    range_list_join(@first_year, era.first, end)
  }
}
