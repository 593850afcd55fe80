// Each household's phone number, so that the crew can call before they come.
import calls { Edit }
import server/backend { User }
import ../share/plans { JobId, Phone }
import ./state { State }

export mutation set(user: User, edit db: State, id: JobId, change: Edit<Phone>) -> Phone {
  caller = state.member(user)
  planner = caller.as_planner()
  phone = change.over(db.phone_of(caller, id) else "")
  db.set_phone(planner, id, phone)
  phone
}
