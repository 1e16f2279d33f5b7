// A journal's reading counts, with a decade to a row.
import calls
import editing { Draft }
import ../../share/years { Year }
import ../../src/catalog { JournalId, ReadCount }
import ../../src/readings { YearReads }
import ./layout { Field, FormButtons }

pub view ReadingTable(reads: List<YearReads>) {
  live most = reads.map(it => it.count else 0).max() else 0

  <dl class="decades">
    for entry in reads {
      <div
        style.--column={entry.year % 10 + 1}
        style.--heat="{(entry.count else 0) * 55 / max(@most, 1)}%"
      >
        <dt>"{entry.year}"</dt>
        <dd>{entry.count?.with_commas() else "–"}</dd>
      </div>
    }
  </dl>
  <p class="total">"In all: {reads.sum(it => it.count else 0).with_commas()}"</p>
}

pub view ReadingEditor(id: JournalId, reads: List<YearReads>, on.close) {
  var draft = Draft.of(reads)

  // What doesn't divide evenly goes to the newest years, so that the counts add up to the total.
  fn spread(total: ReadCount, from: Year, to: Year) {
    if from > to or not reads.any(it => it.year == from) or not reads.any(it => it.year == to) {
      fail calls.invalid("Choose a run of the years below.")
    }

    // The draft can have other rows than `reads`, if someone has changed the journal's years.
    count = to - from + 1
    for edit entry in @draft {
      year = entry.year.value() else continue
      if year < from or year > to { continue }
      extra = if to - year < total % count { 1 } else { 0 }
      entry.count.set(total / count + extra)
    }
  }

  <form class="spread" on.submit={spread(form)}>
    <p class="muted">"If you only have a total, spread it evenly over the years that it's for."</p>
    <Field label="Total reads" name="total" inputmode="numeric" required/>
    <Field label="From" name="from" inputmode="numeric" value={reads.first()?.year} required/>
    <Field label="To" name="to" inputmode="numeric" value={reads.last()?.year} required/>
    <button>"Spread"</button>
  </form>
  <form
    class="counts"
    edits={edit @draft}
    key={Int(id)}
    on.submit={
      await Server.readings.save(id, form)
      await on.close()
    }
  >
    <div class="decades">
      for i, entry in @draft {
        year = entry.year.value() else continue
        <div style.--column={year % 10 + 1}>
          <label>"{year}" <input inputmode="numeric" value={edit @draft[i].count}/></label>
        </div>
      }
    </div>
    <FormButtons accept="Save the counts" on.cancel={on.close()}/>
  </form>
}
