// A duplicate repeats an earlier message, and a reply quotes the id of one. This module finds those
// messages, and finds the descriptions in which there may be none.
import ./scheme { Event, Scheme, Send, Transition }
import ./walks

// An earlier message from one side to another, or with `is_either_way`, in either direction.
pub data Reference { message: Text, from: Text, to: Text, is_either_way: Bool }

pub fn repeated_by(send: Send) -> Reference {
  Reference { message: send.message, from: send.from, to: send.to, is_either_way: false }
}

// Each pair of sides has its own ids, so a message quotes one that passed between the same two.
pub fn quoted_by(send: Send, message: Str) -> Reference {
  Reference { message, from: send.from, to: send.to, is_either_way: true }
}

// A dropped message counts, since its sender doesn't know that, and may repeat it or ask about it.
fn Reference.matches(self, event: Event) -> Bool {
  :send(send) = event else return false
  is_same_way = send.from == @from and send.to == @to
  is_other_way = send.from == @to and send.to == @from
  send.message == @message
    and not send.is_duplicate
    and (is_same_way or (@is_either_way and is_other_way))
}

// The position of the latest of these steps that sends the message.
pub fn Reference.latest_in(self, earlier: [Transition]) -> Size {
  earlier.find_last_where(step => @matches(step.event))
    else panic("the parser refuses a reference that a walk could leave unmet")
}

// A transition that a payment can reach by `route` with no message for its reference.
pub data Unmet { transition: Size, reference: Reference, route: List<Size> }

pub fn first_unmet(scheme: Scheme) -> Unmet? {
  var users = Map<Reference, List<Size>>()
  for index, transition in scheme.transitions {
    :send(send) = transition.event else continue
    for reference in made_by(scheme, send) { users.get_or_insert(reference, []).push(index) }
  }

  flow = scheme.flow()
  for reference, indexes in users {
    is_open = scheme.transitions.map(transition => not reference.matches(transition.event))
    is_reached = walks.reached(flow, is_open)
    index = indexes.first_where(user => is_reached[flow.edges[user].from]) else continue
    route = walks.route_to(flow, is_open, flow.edges[index].from)
    return Unmet { transition: index, reference, route }
  }

  none
}

// A duplicate's sample isn't filled in again, so it quotes nothing of its own.
fn made_by(scheme: Scheme, send: Send) -> List<Reference> {
  if send.is_duplicate { return [repeated_by(send)] }
  scheme.message(send.message).template.filter_map(piece => {
    :id_of(message) = piece else return none
    quoted_by(send, message)
  })
}
