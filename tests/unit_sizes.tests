// Multiplying every cost, rate, burst and report by the same number changes nothing.
import ./helpers/trial { Call, Past, Terms, Trial }

// A change of share rounds the client's lead, which can break a tie either way.
fn Past.keeping_shares(self, terms: [Terms]) -> Past {
  :call(:set(client, changed)) = self else return self
  :call(:set(client, Terms { ..changed, share: terms[client].share }))
}

test "the size of a unit makes no difference to who's served" (
  terms: [Terms; 5],
  opening: [Call; 20],
  history: [Past; 70],
) {
  var plain = Trial.new(terms, unit: 1), scaled = Trial.new(terms, unit: 4_096)

  // What a client has waited of a delay is rounded to a unit, so withdrawals come before any pull.
  later = history.filter(past => past is not :call(:withdraw(_, _, _)))
  same_shares =
    (opening.map(call => Past.call(call)) + later).map(past => past.keeping_shares(terms))
  plain.replay(same_shares)
  scaled.replay(same_shares)
  expect plain.served == scaled.served
}
