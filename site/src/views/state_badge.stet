import ../rules/state { State }

pub view StateBadge(state: State) {
  <span
    class="badge"
    class.success={state is :complete | :paid}
    class.primary={state == :sent}
    class.danger={state == :overdue}
  >
    {state.label}
  </span>
}
