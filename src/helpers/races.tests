// Two people acting at once.
import tasks
import server/scenarios { Call, Reply }

// Sends both calls together, in each order that the simulation tries, and has `check` look at their
// replies and at what came of them. Either call may be refused, but neither may get a 500.
pub fn race(first: Call, second: Call, check: fn([Reply])) {
  simulate(only: [], () => {
    replies = tasks.map_index(2, i => if i == 0 { first.send() } else { second.send() })
    expect replies.all(reply => reply.status() < 500)
    check(replies)
  })
}

pub fn went_through(reply: Reply) -> Bool { reply.status() == 200 }
