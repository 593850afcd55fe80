// The fields of the forms that add and edit a job.
import editing { Draft }
import ../../share/plans { Kind, Plan }
import ../../src/jobs { JobRow }
import ./job_parts { KindIcon }
import ./layout { Field }

// A job that `is_built` keeps its kind and its feeder.
pub view PlanFields(edit plan: Draft<Plan>, feeders: List<JobRow>, is_built: Bool = false) {
  live is_home = @plan.kind.value() is some(:home)

  <fieldset class="kinds" disabled={is_built}>
    <legend>"Kind"</legend>
    for kind in Kind.all {
      <label>
        <input type="radio" value={kind.name} checked={edit @plan.kind}/>
        <span class="job-link"><KindIcon kind={kind}/>{kind.label}</span>
      </label>
    }
  </fieldset>
  <Field
    id="job-name"
    label="Name"
    value={edit @plan.name}
    placeholder={if @is_home { "Whose house is it?" } else { "Where is it?" }}
    required
    autocomplete="off"
  />
  <div class="field-pair">
    <div>
      <label>
        "Fed from"
        <select value={edit @plan.feeder} disabled={is_built}>
          <option value="">"The supply"</option>
          for feeder in feeders {
            <option value="{feeder.id}">"{feeder.name} (no. {feeder.id})"</option>
          }
        </select>
      </label>
    </div>
    <Field label="Estimated hours" value={edit @plan.hours} inputmode="decimal" required/>
  </div>
  <div><label>"Note for the crew" <textarea value={edit @plan.note}></textarea></label></div>
}
