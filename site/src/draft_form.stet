// Where the foreman drafts a work order, and issues it.
import calls { Seen }
import text_search
import widgets/combobox { MultiSelect, Option }
import widgets/toasts
import ../../share/order_terms { CrewHours, OrderTerms }
import ../../share/plans { JobId }
import ../../src/jobs { JobRow }
import ../../src/orders { Offer, Proposal }
import ./job_parts { in_homes, in_hours, named }
import ./layout { Field }
import ./order_parts { OrderLists }

// Typing finds the others.
const most_offered = 50

// What the jobs in a picker are picked for.
table Purpose | id: HtmlName | label: Str {
  promised    | "promised"   | "Promised homes"
  left_out    | "left-out"   | "Jobs to leave out"
}

// A home that was promised is no longer shown once it has been made a pole or a span.
fn Purpose.suits(self, row: JobRow) -> Bool { self is :left_out or row.kind is :home }

fn Purpose.offers(self, row: JobRow) -> Bool {
  @suits(row) and match self {
    :promised => row.status != :ready
    :left_out => not row.status.has_passed
  }
}

// What one picker holds. `rows` has every job. This isn't a record, since Back doesn't restore
// typing that went into one.
helper job_picker(purpose: Purpose, rows: List<JobRow>) {
  var search = ""  // Picking clears this.
  var ids: List<JobId> = []
  live found = rows.filter(row => {
    purpose.offers(row) and not @ids.has(row.id) and text_search.contains(named(row), @search)
  })

  pub live id = purpose.id
  pub live label = purpose.label
  pub live chosen = @ids
  pub live shown = @ids.flat_map(job => rows.filter(row => row.id == job and purpose.suits(row)))
  pub live offered: List<JobRow> = @found[..min(@found.size, most_offered)]
  pub live has_unpicked_name = not @search.is_blank()

  pub fn search_for(text: Text) { @search = text }
  pub fn choose(jobs: List<JobId>) { @ids = jobs }
}

pub view DraftForm(is_replacing: Bool) {
  live listed = Server.jobs.list()
  live rows = @listed?.rows else []
  live promised = job_picker(:promised, @rows)
  live left_out = job_picker(:left_out, @rows)
  live is_all_picked = not (@promised.has_unpicked_name or @left_out.has_unpicked_name)

  // Typing other hours clears this, so the draft that's shown is always for what the fields say.
  var asked_hours: CrewHours? = none
  var is_issuing = false

  fn ask(hours: CrewHours) { @asked_hours = hours }

  // An order can't be called back, so the pickers take no new name while it's on its way.
  fn issue(terms: OrderTerms, seen: Seen<Offer>) {
    @is_issuing = true
    on_exit(() => { @is_issuing = false })
    await Server.orders.issue(terms, seen)
    toasts.show("The order is issued.", kind: :success)
    @asked_hours = none
  }

  <div id="drafting" class="card stack drafting">
    <h2>"Draft an order"</h2>
    <form on.submit={ask(form)}>
      <div class="field-pair">
        <Field
          label="Crew's hours"
          name="hours"
          inputmode="decimal"
          autocomplete="off"
          required
          on.input={@asked_hours = none}
        />
        <JobPicker picker={@promised} is_locked={@is_issuing}/>
        <JobPicker picker={@left_out} is_locked={@is_issuing}/>
      </div>
      <footer><button class.primary={@asked_hours is none}>"Draft"</button></footer>
    </form>
    <NotPicked picker={@promised}/>
    <NotPicked picker={@left_out}/>
    if @is_all_picked and @asked_hours is some(hours) {
      terms = OrderTerms { hours, promised: @promised.chosen, left_out: @left_out.chosen }
      <Drafted terms={terms} is_replacing={is_replacing} on.issue={await issue(terms, value)}/>
    }
  </div>
}

fn option_for(row: JobRow) -> Option { Option { value: "{row.id}", label: named(row) } }

view JobPicker(picker: job_picker, is_locked: Bool) {
  <fieldset class="picker" disabled={is_locked}>
    <label for={picker.id}>{picker.label}</label>
    <MultiSelect
      id={picker.id}
      placeholder="Name or number"
      no_options="Nothing matches."
      chosen={picker.shown.map(option_for)}
      options={picker.offered.map(option_for)}
      on.search={picker.search_for(value)}
      on.change={picker.choose(value.filter_map(option => option.value.to_int()))}
    />
  </fieldset>
}

view NotPicked(picker: job_picker) {
  if picker.has_unpicked_name {
    <p class="alert warning" role="status">
      "“{picker.label}” has a name that isn't picked. Pick it from the list, or clear it."
    </p>
  }
}

view Drafted(terms: OrderTerms, is_replacing: Bool, on.issue: Seen<Offer>) {
  live answer = Server.orders.draft(terms)

  <div class="stack draft" aria-busy={@answer is none}>
    match @answer {
      none => <p class="muted">"Drafting…"</p>
      some(:drafted(proposal)) => <Proposed
        terms={terms}
        proposal={proposal}
        is_replacing={is_replacing}
        on.issue={await on.issue(value)}
      />
      some(:clash(home, job)) => <NoDraft>
        "{named(home)} is promised, but needs {named(job)}, which is left out."
      </NoDraft>
      some(:needs_hours(needed)) => <NoDraft>"The promised homes need {in_hours(needed)}."</NoDraft>
      some(:no_home_fits) => <NoDraft>"No home fits in {in_hours(terms.hours)}."</NoDraft>
    }
  </div>
}

view NoDraft(children: view()) {
  <p class="alert warning" role="status">"There's no draft. " children()</p>
}

view Proposed(terms: OrderTerms, proposal: Proposal, is_replacing: Bool, on.issue: Seen<Offer>) {
  live decision = calls.deciding_on(proposal.offer)

  <div class="row">
    <hgroup role="status">
      <h2>"{in_homes(proposal.offer.homes.size)} for {in_hours(terms.hours)}"</h2>
      <p>"{in_hours(proposal.offer.used)} used, {in_hours(proposal.spare)} spare"</p>
    </hgroup>
    <button class="primary end" on.click={await on.issue(@decision.seen)}>
      if is_replacing { "Issue in place of the current order" } else { "Issue this order" }
    </button>
  </div>
  <OrderLists listing={proposal.listing}/>
}
