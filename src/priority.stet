// Moves the tests that failed to the front of their shards, as far as the chains allow.
import ./history { Failures }
import ./input { Chain, Name }
import ./plan { Plan, Shard }
import ./suite { Test }

// For each test that has any, the tests that come straight after it in a chain.
type Followers = Map<Name, List<Name>>

pub fn failed_first(planned: Plan, chains: [Chain], failures: Failures) -> Plan {
  followers = followers_in(chains)
  shards = planned.shards.map(shard => {
    Shard { ..shard, tests: by_priority(shard.tests, followers, failures) }
  })

  Plan { ..planned, shards }
}

fn followers_in(chains: [Chain]) -> Followers {
  var followers: Followers = Map()
  for chain in chains {
    for at in 1..chain.size { followers.get_or_insert(chain[at - 1], []).push(chain[at]) }
  }

  followers
}

// No test has a lower priority than its followers, and the sort is stable, so chains stay in order.
fn by_priority(tests: [Test], followers: Followers, failures: Failures) -> List<Test> {
  priority = priorities(tests, followers, failures)
  tests.sorted_by(test => -priority[test.name])
}

// A test's priority is the most failures that it has, or that any test that waits for it has.
fn priorities(tests: [Test], followers: Followers, failures: Failures) -> Map<Name, Int> {
  var priority = Map<Name, Int>()

  // A test's followers run later on its shard, so going backward reaches them first.
  for test in reverse tests {
    var most = failures.get(test.name) else 0
    for follower in followers.get(test.name) else [] { most = max(most, priority[follower]) }
    priority[test.name] = most
  }

  priority
}
