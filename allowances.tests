// The route of a message from the last of these namespaces, to one that's no deeper.
fn sent_from(take path: List<NamespaceId>) -> Route {
  Route { sender_depth: path.size - 1, path: Frozen.of(path) }
}

test "a message counts at each level that has an allowance, until it's refunded" {
  var allowances = Allowances.new()
  allowances.grant(1, max_mail: 2, max_incoming: 0)
  allowances.grant(2, max_mail: 1, max_incoming: 0)
  (root, team, job) = (sent_from([0]), sent_from([0, 1]), sent_from([0, 1, 2]))
  from_job = allowances.charge(job)
  expect allowances.first_spent_depth(job) == 2 and allowances.first_spent_depth(team) is none

  _ = allowances.charge(team)
  expect allowances.first_spent_depth(job) == 1 and allowances.first_spent_depth(root) is none

  allowances.refund(from_job)
  expect allowances.first_spent_depth(job) is none
}

test "a message is outgoing down to its sender's depth, and incoming below that" {
  var allowances = Allowances.new()
  for id in [1, 2] { allowances.grant(u32(id), max_mail: 1, max_incoming: 1) }
  team_to_job = Route { path: Frozen.of([0, 1, 2]), sender_depth: 1 }
  root_to_job = Route { ..team_to_job, sender_depth: 0 }
  postmark = allowances.charge(team_to_job)
  expect allowances.first_spent_depth(team_to_job) == 1
    and allowances.first_spent_depth(root_to_job) == 2

  allowances.refund(postmark)
  expect allowances.first_spent_depth(each(team_to_job, root_to_job)) is none
}

test "a namespace is neither charged nor refunded for mail from an earlier one with its id" {
  var allowances = Allowances.new()
  team = sent_from([0, 1])
  allowances.grant(1, max_mail: 1, max_incoming: 0)
  earlier = allowances.charge(team)
  allowances.grant(1, max_mail: 1, max_incoming: 0)
  expect allowances.first_spent_depth(team) is none

  later = allowances.charge(team)
  allowances.refund(earlier)
  expect allowances.first_spent_depth(team) == 1

  allowances.refund(later)
  expect allowances.first_spent_depth(team) is none
}
