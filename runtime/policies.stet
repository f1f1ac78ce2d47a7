// What each kind of group makes of a child that has ended.

// A required task's failure fails its group, and an optional one's doesn't.
pub type Need = required | optional

internal table Policy | default_need: Need {
  all                 | :required
  first               | :optional
  gather              | :optional
}

// If a group's body times out, some children may not have been started, so only a group that can do
// without them carries on.
internal table survives_late_body(policy: Policy, may_owe_required_child: Bool) -> Bool {
  :all    | _     => false
  :first  | _     => true
  :gather | true  => false
  :gather | false => true
}

// Both `win` and `fail_group` cancel the child's siblings.
internal type Ruling = carry_on | win | fail_group

internal table ruling(policy: Policy, need: Need, has_succeeded: Bool) -> Ruling {
  _      | :required | false => :fail_group
  :first | _         | true  => :win
  _      | _         | _     => :carry_on
}

// No group goes on once a required child has failed.
claim every policy: Policy { ruling(policy, :required, false) == :fail_group }

// An extra's failure does no harm to its siblings.
claim every policy: Policy { ruling(policy, :optional, false) == :carry_on }

// A success ends a race, and no other group.
claim every policy: Policy {
  every need: Need {
    ruling(policy, need, true) == if policy == :first { :win } else { :carry_on }
  }
}
