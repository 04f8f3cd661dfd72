// Keeps an optional key for each numbered slot, and knows which slot has the lowest.
//
// It's a tournament tree, in which node n is slot n and has the children 2n + 1 and 2n + 2. Unlike
// in a heap, a slot never moves, so any slot's key can be changed in logarithmic time.

pub data Entry { key: i128, slot: Size }

// `winner` is the first entry of this node and all those below it.
type Node { key: i128? = none, winner: Entry? = none }

pub type Ranking { nodes: List<Node> }

pub fn Ranking.new() -> Ranking { Ranking { nodes: [] } }

// Adds a slot at the end, with no key.
pub fn Ranking.add_slot(edit self) { @nodes.push(Node {}) }

pub fn Ranking.remove_last_slot(edit self) {
  require @nodes.size > 0

  @set(@nodes.size - 1, none)
  _ = @nodes.pop()
}

// Returns the slot that has the lowest key. A tie goes to the lower slot.
pub fn Ranking.first(self) -> Entry? { winner_at(@nodes, 0) }

pub fn Ranking.set(edit self, slot: Size, key: i128?) {
  require slot < @nodes.size

  @nodes[slot].key = key
  var at = slot
  loop {
    winner = play_off(@nodes, at)
    if winner == @nodes[at].winner { return }
    @nodes[at].winner = winner
    if at == 0 { return }
    at = (at - 1) / 2
  }
}

// Works out a node's winner from its own key and its children's winners.
fn play_off(nodes: [Node], at: Size) -> Entry? {
  own = nodes[at].key.map(key => Entry { key, slot: at })
  earlier(own, earlier(winner_at(nodes, 2 * at + 1), winner_at(nodes, 2 * at + 2)))
}

fn winner_at(nodes: [Node], at: Int) -> Entry? { (try nodes.get(at)).winner }

fn earlier(left: Entry?, right: Entry?) -> Entry? {
  a = left else return right
  b = right else return left
  if a.key < b.key or (a.key == b.key and a.slot < b.slot) { a } else { b }
}
