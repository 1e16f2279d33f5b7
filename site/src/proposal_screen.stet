// One proposal. Its author's ticks are saved as they're made, and anyone can try a variation.
import calls
import icons { Icon }
import router
import extra/data_table { Query }
import widgets/dialog
import widgets/relative_time { RelativeTime }
import ../../share/horizon { Horizon, asked_in }
import ../../share/ticks
import ../../src/proposals { ProposalDetails, Saved }
import ./author_name { AuthorName }
import ./chosen_year { in_year }
import ./figures { counted }
import ./layout { Shell }
import ./proposal_forms { RewordDialog }
import ./workbench { Workbench, running }

view ProposalScreen(
  id: Text,
  edit year: Text = "",
  edit search: Text = "",
  edit filter: Text = "",
  edit sort: Text = "",
  edit page: Int = 1,
  edit page_size: Int = 25,
) at "/proposals/{id}" in Shell {
  live details = await Server.proposals.one(
    id,
    Query { search: @search, filter: @filter, sort: @sort, page: @page, page_size: @page_size },
    asked_in(@year),
  )

  // The awaited call runs before the screen is drawn, so it can use the parameters, but not this.
  live query = Query {
    search: @search,
    filter: @filter,
    sort: @sort,
    page: @page,
    page_size: @page_size,
  }

  live saved = @details.saved

  // A tick shows at once, and goes back if the server refuses it.
  live ticked = {
    var ids = copy @saved.canceled
    for call in Server.proposals.set_canceled.pending {
      if call.args.id != id { continue }
      ids.retain(other => other != call.args.contract_id)
      if call.args.is_canceled { ids.push(call.args.contract_id) }
    }

    ids
  }

  <title>{@saved.pitch.title}</title>
  <main class="flow">
    <Heading details={@details}/>
    if not @saved.pitch.reasons.is_blank() { <p class="prose">{@saved.pitch.reasons}</p> }
    <LapsedNotice details={@details}/>
    <Workbench
      forecast={@details.forecast}
      ticked={@ticked}
      query={@query}
      year={edit @year}
      is_locked={not @details.may_edit}
      on.tick={Server.proposals.set_canceled(id, value.0, value.1)}
      on.query={(@search, @filter, @sort, @page, @page_size) = value.parts()}
    />
  </main>
}

view Heading(details: ProposalDetails) {
  live saved = details.saved
  live variation = ticks.write(running(details.forecast, @saved.canceled).map(id => Int(id)))

  <header>
    <hgroup>
      <h1>{@saved.pitch.title}</h1>
      <p class="byline">
        <span class="badge" class.success={@saved.is_shared}>
          {if @saved.is_shared { "Shared" } else { "Draft" }}
        </span>
        " By " <AuthorName author={details.author}/> ", changed "
        <RelativeTime at={details.changed_at} is_past={true}/>
        if details.may_edit { ". Your ticks are saved as you make them." }
      </p>
      if not @saved.is_shared {
        <p>"If you share it, colleagues will see your name and email address."</p>
      }
    </hgroup>
    <div class="row">
      <a
        class="button"
        class.primary={not details.may_edit}
        href={in_year("/?cancel={@variation}", details.forecast.horizon)}
      >
        <Icon name={icons.scissors}/>"Try a variation"
      </a>
      if details.may_edit {
        <AuthorButtons saved={@saved} horizon={details.forecast.horizon}/>
      }
    </div>
  </header>
}

view AuthorButtons(saved: Saved, horizon: Horizon) {
  live decision = calls.deciding_on(saved)
  var is_rewording = false

  action delete() {
    skip if running

    if await dialog.confirm("Delete {saved.pitch.title}?", accept: "Delete", is_destructive: true) {
      await Server.proposals.delete(@decision.seen)
      router.push(in_year("/proposals", horizon))
    }
  }

  <button on.click={@is_rewording = true}><Icon name={icons.pencil}/>"Edit the wording"</button>
  if saved.is_shared {
    <button on.click={await Server.proposals.set_shared(saved.id, false)}>
      <Icon name={icons.lock}/>"Stop sharing"
    </button>
  } else {
    <button class="primary" on.click={await Server.proposals.set_shared(saved.id, true)}>
      <Icon name={icons.users}/>"Share"
    </button>
  }
  <button class="ghost icon" aria-label="Delete proposal" data-tip="Delete" on.click={delete()}>
    <Icon name={icons.trash}/>
  </button>
  if @is_rewording {
    <RewordDialog id={saved.id} pitch={saved.pitch} on.close={@is_rewording = false}/>
  }
}

view LapsedNotice(details: ProposalDetails) {
  live counting = running(details.forecast, details.saved.canceled)
  live lapsed = details.saved.canceled.filter(id => not @counting.has(id))

  if not @lapsed.is_empty() {
    <div class="alert warning row">
      <p>
        "These figures leave out {counted(@lapsed.size, "ticked contract")} that the library no longer pays for."
      </p>
      if details.may_edit {
        <button
          class="small end"
          on.click={
            for id in @lapsed { Server.proposals.set_canceled(details.saved.id, id, false) }
          }
        >
          "Untick"
        </button>
      }
    </div>
  }
}
