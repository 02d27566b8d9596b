import ./rules/condition { Condition }
import ./rules/earlier { Earlier }

pub view ConditionBadge(state: Condition) {
  <span class="condition" data-condition={state}>{state.label}</span>
}

pub view EarlierBadge(then: Earlier) {
  <span class="then">
    <ConditionBadge state={then.condition}/>
    if then.year is some(year) { " in {year}" }
  </span>
}
