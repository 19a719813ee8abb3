// The store's rules for what the desk is set up with: people's display names, and the airlines.
import server/saved_state { Tx }
import ./roles { Role }
import ./state { State }

pub fn keep(before: State, after: State, edit tx: Tx) {
  only_own_name =
    after.names.all_changes(before.names, (member_id, _, _) => member_id == tx.user_id)
  tx.guard_rule(
    "only staff can set someone else's name",
    only_own_name or tx.role >= Role.agent.rank(),
  )

  may_set_limits = after.airlines.all_changes(before.airlines, (_, _, airline) => {
    airline is not none and tx.role >= Role.supervisor.rank()
  })

  kept_limits = tx.keeps_rule("only supervisors set limits, and airlines stay", may_set_limits)
  proved require kept_limits
}
