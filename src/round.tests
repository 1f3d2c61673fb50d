fn Round.problems(self) -> List<Problem?> { @answers.map(answer => answer.problem) }

test "a tick is acknowledged only once every node has answered" {
  var round = Round.new(4, 3, is_last: false)
  for node in [2, 0, 1] {
    expect round.is_waiting() and not round.is_acknowledged()
    round.hear(node, `{"ack":4}`)
  }

  expect round.is_acknowledged() and not round.is_waiting()
}

test "the deadline counts against the nodes that haven't answered, and no others" {
  var round = Round.new(4, 4, is_last: false)
  round.hear(1, `{"ack":4}`)
  round.give_up_on(2, :ended(:exited(3)))
  round.expire()
  expect round.problems() == [:missed_deadline, none, :ended(:exited(3)), :missed_deadline]
  expect not round.is_waiting() and not round.is_acknowledged()
}

test "acknowledging another tick doesn't count, and can't be put right" {
  var round = Round.new(4, 1, is_last: false)
  tick = each(3, 5)
  round.hear(0, "\{\"ack\":{tick}}")
  round.hear(0, `{"ack":4}`)
  expect round.answers == [Answer { problem: :wrong_tick(tick) }]
}

test "a node can't acknowledge twice, in place of one that's silent" {
  var round = Round.new(4, 2, is_last: false)
  round.hear(0, `{"ack":4}`)
  round.hear(0, `{"ack":4}`)
  expect round.problems() == [:extra_line(`{"ack":4}`), none]
  expect round.is_waiting()
}

test "a line that isn't an acknowledgement is kept for the report" {
  var round = Round.new(0, 1, is_last: false)
  round.hear(0, "starting up")
  expect round.answers[0].problem is some(:unreadable("starting up", _))
}
