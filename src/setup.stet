// The settings of a run, and how its honest nodes start.
import ./liars { Support, Tactic }
import ./limits
import ./network { Conditions, Wait }
import ./node { Rules }

// For each proposal, its share of the honest nodes at the start.
pub type Shares = List<u32> where it.size >= 2 and it.any(share => share > 0)

pub type NodeCount = Int where 1 <= it <= limits.max_nodes

// A restart that's due after the run's end never happens, so no time is too late.
pub type RestartTime = Duration where it > 0s, "has to be longer than zero"

// The honest nodes have the lowest ids, and the liars have the rest.
pub data Setup {
  node_count: NodeCount,
  liar_count: Size,
  tactic: Tactic,
  shares: Shares,
  rules: Rules,
  conditions: Conditions,
  poll_timeout: Wait,
  time_limit: Wait,
  restart_time: RestartTime? = none,
} where liar_count < node_count, rules.sample_size < node_count

pub fn Setup.honest_count(self) -> Size { @node_count - @liar_count }

// Divides the honest nodes by the shares. Each running total is rounded down.
pub fn Setup.starting_support(self) -> Support {
  // Each honest node starts with exactly one proposal.
  claim result.size == @shares.size and result.sum() == @honest_count()
  claim every count in result { count >= 0 }

  total = @shares.sum(share => i128(share))
  var support = List<Int>(), shares_so_far = i128(0), nodes_so_far = 0
  for done, share in @shares {
    invariant shares_so_far == @shares[..done].sum(earlier => i128(earlier)) and shares_so_far >= 0
    invariant total > 0
      and nodes_so_far == shares_so_far * @honest_count() / total
      and support.sum() == nodes_so_far
    invariant support.size == done and every count in support { count >= 0 }

    shares_so_far += share
    nodes = Int(shares_so_far * @honest_count() / total)
    support.push(nodes - nodes_so_far)
    nodes_so_far = nodes
  }

  support
}

// Liars can only mislead a run if there's a proposal that no honest node starts with.
pub fn Setup.can_be_misled(self) -> Bool {
  claim result == not every count in @starting_support() { count > 0 }

  @starting_support().has(0)
}
