// What --trace tells of. Events are worked out by watching the nodes, which never act on them.
import bitset { BitSet }
import ./inbox { Verdict }
import ./messages { Tick }
import ./rainfall { NodeId }
import ./sums { Sum }

pub type Happening =
  | crashed
  | restarted
  | picked_parent(NodeId)
  | lost_parent(NodeId)
  | found_overlap(sender: NodeId, contributors: BitSet)
  | refused_round(sender: NodeId, round: Int)
  | called_roll(counted: Int)

pub data Event { at: Tick, node: NodeId, happening: Happening }

// Returns none if what became of the sum isn't worth a line.
pub fn of_verdict(verdict: Verdict, sender: NodeId, sum: Sum) -> Happening? {
  match verdict {
    :overlapping => :found_overlap(sender, sum.contributors)
    :other_round => :refused_round(sender, sum.round)
    :kept | :unchanged | :outdated | :already_counted => none
  }
}
