// Where the foreman drafts a work order, and issues it.
import calls { Seen }
import text_search
import widgets/combobox { MultiSelect, Option }
import widgets/toasts
import ../../share/order_terms { CrewHours, OrderTerms }
import ../../share/plans { JobId }
import ../../src/jobs { JobRow }
import ../../src/orders { Offer, Proposal }
import ./job_parts { in_homes, in_hours, named }
import ./layout { Field }
import ./order_parts { OrderLists }

// Typing finds the others.
const most_offered = 50

const promised_label = "Promised homes"
const left_out_label = "Jobs to leave out"

pub view DraftForm(is_replacing: Bool) {
  live listed = Server.jobs.list()
  live rows = @listed?.rows else []

  // Typing other hours clears this, so the draft that's shown is always for what the fields say.
  var asked_hours: CrewHours? = none
  var promised: List<JobId> = []
  var left_out: List<JobId> = []
  var is_issuing = false

  // What's typed in each picker, which picking clears.
  var promised_search = ""
  var left_out_search = ""

  fn ask(hours: CrewHours) { @asked_hours = hours }

  // An order can't be called back, so the pickers take no new name while it's on its way.
  fn issue(terms: OrderTerms, seen: Seen<Offer>) {
    @is_issuing = true
    on_exit(() => { @is_issuing = false })
    await Server.orders.issue(terms, seen)
    toasts.show("The order is issued.", kind: :success)
    @asked_hours = none
  }

  <div id="drafting" class="card stack drafting">
    <h2>"Draft an order"</h2>
    <form on.submit={ask(form)}>
      <div class="field-pair">
        <Field
          label="Crew's hours"
          name="hours"
          inputmode="decimal"
          autocomplete="off"
          required
          on.input={@asked_hours = none}
        />
        <JobPicker
          id="promised"
          label={promised_label}
          rows={@rows.filter(row => row.kind is :home)}
          is_offered={is_unlit}
          is_locked={@is_issuing}
          search={edit @promised_search}
          chosen={edit @promised}
        />
        <JobPicker
          id="left-out"
          label={left_out_label}
          rows={@rows}
          is_offered={is_unpassed}
          is_locked={@is_issuing}
          search={edit @left_out_search}
          chosen={edit @left_out}
        />
      </div>
      <footer><button class.primary={@asked_hours is none}>"Draft"</button></footer>
    </form>
    if not @promised_search.is_blank() { <NotPicked field={promised_label}/> }
    if not @left_out_search.is_blank() { <NotPicked field={left_out_label}/> }
    if @promised_search.is_blank() and @left_out_search.is_blank() and @asked_hours is some(hours) {
      terms = OrderTerms { hours, promised: @promised, left_out: @left_out }
      <Drafted terms={terms} is_replacing={is_replacing} on.issue={await issue(terms, value)}/>
    }
  </div>
}

fn is_unlit(row: JobRow) -> Bool { row.status != :ready }
fn is_unpassed(row: JobRow) -> Bool { not row.status.has_passed }
fn option_for(row: JobRow) -> Option { Option { value: "{row.id}", label: named(row) } }

view JobPicker(
  id: HtmlName,
  label: Str,
  rows: List<JobRow>,
  is_offered: fn(JobRow) -> Bool,
  is_locked: Bool,
  edit search: Text,
  edit chosen: List<JobId>,
) {
  live found = rows.filter(row => {
    is_offered(row) and not @chosen.has(row.id) and text_search.contains(named(row), @search)
  })

  <fieldset class="picker" disabled={is_locked}>
    <label for={id}>{label}</label>
    <MultiSelect
      id={id}
      placeholder="Name or number"
      no_options="Nothing matches."
      chosen={@chosen.flat_map(job => rows.filter(row => row.id == job).map(option_for))}
      options={@found[..min(@found.size, most_offered)].map(option_for)}
      on.search={@search = value}
      on.change={@chosen = value.filter_map(option => option.value.to_int())}
    />
  </fieldset>
}

view NotPicked(field: Str) {
  <p class="alert warning" role="status">
    "“{field}” has a name that isn't picked. Pick it from the list, or clear it."
  </p>
}

view Drafted(terms: OrderTerms, is_replacing: Bool, on.issue: Seen<Offer>) {
  live answer = Server.orders.draft(terms)

  <div class="stack draft" aria-busy={@answer is none}>
    match @answer {
      none => <p class="muted">"Drafting…"</p>
      some(:drafted(proposal)) => <Proposed
        terms={terms}
        proposal={proposal}
        is_replacing={is_replacing}
        on.issue={await on.issue(value)}
      />
      some(:clash(home, job)) => <NoDraft>
        "{named(home)} is promised, but needs {named(job)}, which is left out."
      </NoDraft>
      some(:needs_hours(needed)) => <NoDraft>"The promised homes need {in_hours(needed)}."</NoDraft>
      some(:no_home_fits) => <NoDraft>"No home fits in {in_hours(terms.hours)}."</NoDraft>
    }
  </div>
}

view NoDraft(children: view()) {
  <p class="alert warning" role="status">"There's no draft. " children()</p>
}

view Proposed(terms: OrderTerms, proposal: Proposal, is_replacing: Bool, on.issue: Seen<Offer>) {
  live decision = calls.deciding_on(proposal.offer)

  <div class="row">
    <hgroup role="status">
      <h2>"{in_homes(proposal.offer.homes.size)} for {in_hours(terms.hours)}"</h2>
      <p>"{in_hours(proposal.offer.used)} used, {in_hours(proposal.spare)} spare"</p>
    </hgroup>
    <button class="primary end" on.click={await on.issue(@decision.seen)}>
      if is_replacing { "Issue in place of the current order" } else { "Issue this order" }
    </button>
  </div>
  <OrderLists listing={proposal.listing}/>
}
