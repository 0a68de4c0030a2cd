// Choosing whom to poll.
import random { Rng }
import ./poll { NodeId }

// Returns `sample_size` of the nodes other than `asker`. Every such set is equally likely.
pub fn pick_peers(
  edit rng: Rng,
  asker: NodeId,
  node_count: Size,
  sample_size: Size,
) -> Set<NodeId> {
  require asker < node_count, sample_size < node_count
  claim result.size == sample_size
  claim every peer in result { peer < node_count and peer != asker }

  // This is Floyd's algorithm, over the positions in a list of the other nodes.
  other_count = node_count - 1
  var peers = Set<NodeId>()
  for last in other_count - sample_size..other_count {
    invariant peers.size == last - (other_count - sample_size)
    invariant every peer in peers { peer < other_node(last, asker) and peer != asker }

    is_new = peers.add(other_node(rng.below(last + 1), asker))
    if not is_new { peers.add(other_node(last, asker)) }
  }

  peers
}

fn other_node(position: Size, asker: NodeId) -> NodeId {
  if position < asker { position } else { position + 1 }
}
