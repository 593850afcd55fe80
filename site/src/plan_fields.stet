// The fields of the forms that add and edit a job.
import editing { Draft }
import ../../share/plans { Kind, Plan }
import ../../src/jobs { JobRow }
import ./job_parts { KindIcon, named }
import ./layout { Field }

pub type PlanField = kind | name | feeder | hours | note

// A job that `is_built` keeps its kind and its feeder. `on.enter` hears of each field that's typed
// in or chosen from, even if that leaves its value as it was.
pub view PlanFields(
  edit plan: Draft<Plan>,
  feeders: List<JobRow>,
  is_built: Bool = false,
  on.enter: PlanField,
) {
  live is_home = @plan.kind.value() is some(:home)

  <fieldset class="kinds" disabled={is_built}>
    <legend>"Kind"</legend>
    for kind in Kind.all {
      <label>
        <input type="radio" value={kind.name} checked={edit @plan.kind} on.click={on.enter(:kind)}/>
        <span class="job-link"><KindIcon kind={kind}/>{kind.label}</span>
      </label>
    }
  </fieldset>
  <Field
    id="job-name"
    label="Name"
    value={edit @plan.name}
    placeholder={if @is_home { "Whose house is it?" } else { "Where is it?" }}
    required
    autocomplete="off"
    on.input={on.enter(:name)}
  />
  <div class="field-pair">
    <div>
      <label>
        "Fed from"
        <select value={edit @plan.feeder} disabled={is_built} on.change={on.enter(:feeder)}>
          <option value="">"The supply"</option>
          for feeder in feeders {
            <option value="{feeder.id}">{named(feeder)}</option>
          }
        </select>
      </label>
    </div>
    <Field
      label="Estimated hours"
      value={edit @plan.hours}
      inputmode="decimal"
      required
      on.input={on.enter(:hours)}
    />
  </div>
  <div>
    <label>
      "Note for the crew" <textarea value={edit @plan.note} on.input={on.enter(:note)}></textarea>
    </label>
  </div>
}
