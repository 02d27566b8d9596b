import ./rules/condition { Condition }

pub view ConditionBadge(state: Condition) {
  <span class="condition" data-condition={state}>{state.label}</span>
}
