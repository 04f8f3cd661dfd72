// Keeps an optional key for each numbered slot, and knows which slot has the lowest.
//
// It's a tournament tree, in which node n is slot n and has the children 2n + 1 and 2n + 2. Unlike
// in a heap, a slot never moves, so any slot's key can be changed in logarithmic time.

pub data Entry { key: i128, slot: Size }

// `winner` is the first entry of this node and all those below it.
type Node { key: i128? = none, winner: Entry? = none }

pub type Ranking { nodes: List<Node> }
  claim every at in 0..@nodes.size { is_settled(@nodes, at) }

pub spec fn Ranking.size(self) -> Int { @nodes.size }

pub spec fn Ranking.key(self, slot: Int) -> i128? { (try @nodes.get(slot)).key }

pub fn Ranking.new() -> Ranking {
  claim result.size() == 0

  Ranking { nodes: [] }
}

// Adds a slot at the end, with no key.
pub fn Ranking.add_slot(edit self) {
  claim @size() == (old self).size() + 1
  claim every slot in 0..@size() { @key(slot) == (old self).key(slot) }

  @nodes.push(Node {})
}

pub fn Ranking.remove_last_slot(edit self) {
  require @nodes.size > 0
  claim @size() == (old self).size() - 1
  claim every slot in 0..@size() { @key(slot) == (old self).key(slot) }

  @set(@nodes.size - 1, none)
  _ = @nodes.pop()
}

// Returns the slot that has the lowest key. A tie goes to the lower slot.
pub fn Ranking.first(self) -> Entry? {
  claim if result is some(first) { first.slot < @size() and @key(first.slot) == first.key }
  claim every slot in 0..@size() {
    if @key(slot) is some(key) { result is some(first) and first.key <= key }
  }

  proof winner_is_real(@nodes, 0)
  prove every at in 0..@nodes.size { leads(winner_of(@nodes, 0), winner_of(@nodes, at)) } by {
    root_leads(@nodes, at)
  }

  winner_at(@nodes, 0)
}

pub fn Ranking.set(edit self, slot: Size, key: i128?) {
  require slot < @nodes.size
  claim @size() == (old self).size() and @key(slot) == key
  claim every other in 0..@size() { other == slot or @key(other) == (old self).key(other) }

  if @nodes[slot].key == key { return }
  @nodes[slot].key = key
  var at = slot
  loop {
    invariant every other in 0..@nodes.size { other == at or is_settled(@nodes, other) }
    decreases at

    winner = play_off(@nodes, at)
    if winner == @nodes[at].winner { return }
    @nodes[at].winner = winner
    if at == 0 { return }
    at = (at - 1) / 2
  }
}

// Starts loading what `set` reads to change a slot's key.
pub fn Ranking.prefetch(self, slot: Size) {
  var at = slot
  loop {
    decreases at

    @nodes.prefetch(2 * at + 1)
    @nodes.prefetch(2 * at + 2)
    if at == 0 { return }
    at = (at - 1) / 2
  }
}

// Works out a node's winner from its own key and its children's winners.
fn play_off(nodes: [Node], at: Size) -> Entry? {
  own = nodes[at].key.map(key => Entry { key, slot: at })
  earlier(own, earlier(winner_at(nodes, 2 * at + 1), winner_at(nodes, 2 * at + 2)))
}

fn winner_at(nodes: [Node], at: Int) -> Entry? { (try nodes.get(at)).winner }

fn earlier(left: Entry?, right: Entry?) -> Entry? {
  a = left else return right
  b = right else return left
  if a.key < b.key or (a.key == b.key and a.slot < b.slot) { a } else { b }
}

spec fn winner_of(nodes: [Node], at: Int) -> Entry? { (try nodes.get(at)).winner }

spec fn leads(left: Entry?, right: Entry?) -> Bool {
  if right is some(b) { left is some(a) and a.key <= b.key } else { true }
}

// A node's winner is its own entry or a child's winner, and none of those has a lower key.
spec fn is_settled(nodes: [Node], at: Int) -> Bool {
  node = nodes.get(at) else return true
  left = winner_of(nodes, 2 * at + 1)
  right = winner_of(nodes, 2 * at + 2)
  winner = node.winner else return node.key is none and left is none and right is none
  ((winner.slot == at and node.key == winner.key) or left == winner or right == winner)
    and (if node.key is some(key) { winner.key <= key } else { true })
    and leads(winner, left)
    and leads(winner, right)
}

proof fn winner_is_real(nodes: [Node], at: Int) {
  require at >= 0, every each in 0..nodes.size { is_settled(nodes, each) }
  claim if winner_of(nodes, at) is some(winner) {
    winner.slot < nodes.size and nodes[winner.slot].key == winner.key
  }

  decreases nodes.size - at

  if 2 * at + 1 < nodes.size { winner_is_real(nodes, 2 * at + 1) }
  if 2 * at + 2 < nodes.size { winner_is_real(nodes, 2 * at + 2) }
}

proof fn root_leads(nodes: [Node], at: Int) {
  require 0 <= at < nodes.size, every each in 0..nodes.size { is_settled(nodes, each) }
  claim leads(winner_of(nodes, 0), winner_of(nodes, at))

  if at > 0 { root_leads(nodes, (at - 1) / 2) }
}

pub spec fn Ranking.has_key_up_to(self, slot: Int, limit: Int) -> Bool {
  @key(slot) is some(key) and key <= limit
}

// How many of the slots below `end` have a key that's at most `limit`.
pub spec fn Ranking.keys_up_to(self, limit: Int, end: Int) -> Int {
  claim result >= 0

  if end <= 0 {
    0
  } else {
    @keys_up_to(limit, end - 1) + Int(@has_key_up_to(end - 1, limit))
  }
}

pub proof fn one_key_fewer(before: Ranking, after: Ranking, slot: Int, limit: Int, end: Int) {
  require before.has_key_up_to(slot, limit), not after.has_key_up_to(slot, limit)
  require every other in 0..end { other == slot or after.key(other) == before.key(other) }
  claim after.keys_up_to(limit, end) == before.keys_up_to(limit, end) - Int(0 <= slot < end)

  if end > 0 { one_key_fewer(before, after, slot, limit, end - 1) }
}
