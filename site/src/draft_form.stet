// Where the foreman drafts a work order, and issues it.
import calls
import text_search
import widgets/combobox { MultiSelect, Option }
import widgets/toasts
import ../../share/order_terms { CrewHours, OrderTerms }
import ../../share/plans { JobId }
import ../../src/jobs { JobRow }
import ../../src/orders { Proposal }
import ./job_parts { in_homes, in_hours }
import ./layout { Field }
import ./order_parts { OrderLists }

// Typing finds the others.
const most_offered = 50

pub view DraftForm(is_replacing: Bool) {
  live listed = Server.jobs.list()
  live rows = @listed?.rows else []

  // Typing other hours clears this, so the draft that's shown is always for what the fields say.
  var asked_hours: CrewHours? = none
  var promised: List<JobId> = []
  var left_out: List<JobId> = []

  fn ask(hours: CrewHours) { @asked_hours = hours }

  <div id="drafting" class="card stack drafting">
    <h2>"Draft an order"</h2>
    <form on.submit={ask(form)}>
      <div class="field-pair">
        <Field
          label="Crew's hours"
          name="hours"
          inputmode="decimal"
          autocomplete="off"
          required
          on.input={@asked_hours = none}
        />
        <JobPicker
          id="promised"
          label="Promised homes"
          rows={@rows.filter(row => row.kind is :home)}
          is_offered={is_unlit}
          chosen={edit @promised}
        />
        <JobPicker
          id="left-out"
          label="Jobs to leave out"
          rows={@rows}
          is_offered={is_unpassed}
          chosen={edit @left_out}
        />
      </div>
      <footer><button class.primary={@asked_hours is none}>"Draft"</button></footer>
    </form>
    if @asked_hours is some(hours) {
      <Drafted
        terms={OrderTerms { hours, promised: @promised, left_out: @left_out }}
        is_replacing={is_replacing}
        on.issue={@asked_hours = none}
      />
    }
  </div>
}

fn is_unlit(row: JobRow) -> Bool { row.status != :ready }
fn is_unpassed(row: JobRow) -> Bool { row.status is :open | :claimed | :redo | :finished }
fn named(row: JobRow) -> Text { "{row.name} (no. {row.id})" }
fn option_for(row: JobRow) -> Option { Option { value: "{row.id}", label: named(row) } }

view JobPicker(
  id: HtmlName,
  label: Str,
  rows: List<JobRow>,
  is_offered: fn(JobRow) -> Bool,
  edit chosen: List<JobId>,
) {
  var search = ""
  live found = rows.filter(row => {
    is_offered(row) and not @chosen.has(row.id) and text_search.contains(named(row), @search)
  })

  <div class="picker">
    <label for={id}>{label}</label>
    <MultiSelect
      id={id}
      placeholder="Name or number"
      no_options="Nothing matches."
      chosen={@chosen.flat_map(job => rows.filter(row => row.id == job).map(option_for))}
      options={@found[..min(@found.size, most_offered)].map(option_for)}
      on.search={@search = value}
      on.change={@chosen = value.filter_map(option => option.value.to_int())}
    />
  </div>
}

view Drafted(terms: OrderTerms, is_replacing: Bool, on.issue) {
  live answer = Server.orders.draft(terms)

  <div class="stack draft" aria-busy={@answer is none}>
    match @answer {
      none => <p class="muted">"Drafting…"</p>
      some(:drafted(proposal)) => <Proposed
        terms={terms}
        proposal={proposal}
        is_replacing={is_replacing}
        on.issue={on.issue()}
      />
      some(:clash(home, job)) => <NoDraft>
        "{named(home)} is promised, but needs {named(job)}, which is left out."
      </NoDraft>
      some(:needs_hours(needed)) => <NoDraft>"The promised homes need {in_hours(needed)}."</NoDraft>
      some(:no_home_fits) => <NoDraft>"No home fits in {in_hours(terms.hours)}."</NoDraft>
    }
  </div>
}

view NoDraft(children: view()) {
  <p class="alert warning" role="status">"There's no draft. " children()</p>
}

view Proposed(terms: OrderTerms, proposal: Proposal, is_replacing: Bool, on.issue) {
  live decision = calls.deciding_on(proposal.offer)

  fn issue() {
    await Server.orders.issue(terms, @decision.seen)
    toasts.show("The order is issued.", kind: :success)
    await on.issue()
  }

  <div class="row">
    <hgroup role="status">
      <h2>"{in_homes(proposal.offer.homes.size)} for {in_hours(terms.hours)}"</h2>
      <p>"{in_hours(proposal.offer.used)} used, {in_hours(proposal.spare)} spare"</p>
    </hgroup>
    <button class="primary end" on.click={await issue()}>
      if is_replacing { "Issue in place of the current order" } else { "Issue this order" }
    </button>
  </div>
  <OrderLists listing={proposal.listing}/>
}
