// The rules that every change has to follow, whichever mutation makes it. They're written apart
// from access.stet on purpose, so that one slip can't change both. Each `proved require` is proved
// for every mutation.
part of state

fn name_rules(before: State, after: State, edit tx: saved_state.Tx) {
  only_own_name = after.names.all_changes(before.names, (id, _, _) => id == tx.user_id)
  is_foreman = tx.role == Role.foreman.rank()
  tx.guard_rule("only the foreman sets someone else's name", only_own_name or is_foreman)
}

fn planning_rules(before: State, after: State, edit tx: saved_state.Tx) {
  same_plans = after.jobs.all_changes(before.jobs, (_, was, now) => was?.plan == now?.plan)
  is_foreman = tx.role == Role.foreman.rank()
  kept_planner =
    tx.keeps_rule("only the foreman adds, edits or removes a job", same_plans or is_foreman)
  proved require kept_planner
}
