// A duplicate repeats an earlier message, and a reply quotes the id of one. This module finds those
// messages, and finds the descriptions in which there may be none.
import ./scheme { Event, Scheme, Send, Transition, is_graph_of }
import ./walks { Flow, Walk }

// An earlier message from one side to another, or with `is_either_way`, in either direction.
pub data Reference { message: Text, from: Text, to: Text, is_either_way: Bool }

pub fn repeated_by(send: Send) -> Reference {
  Reference { message: send.message, from: send.from, to: send.to, is_either_way: false }
}

// Each pair of sides has its own ids, so a message quotes one that passed between the same two.
pub fn quoted_by(send: Send, message: Str) -> Reference {
  Reference { message, from: send.from, to: send.to, is_either_way: true }
}

// The same, for a reply from the side that `send` goes to.
fn quoted_back(send: Send, message: Str) -> Reference {
  Reference { message, from: send.to, to: send.from, is_either_way: true }
}

// A dropped message counts, since its sender doesn't know that, and may repeat it or ask about it.
fn Reference.matches(self, event: Event) -> Bool {
  claim result == @is_met_by(event)

  :send(send) = event else return false
  is_same_way = send.from == @from and send.to == @to
  is_other_way = send.from == @to and send.to == @from
  send.message == @message
    and not send.is_duplicate
    and (is_same_way or (@is_either_way and is_other_way))
}

// A message whose id is in a sample, by its kind and the position of its original.
pub data Mention { message: Text, at: Size }

// The steps of a test so far. It finds an earlier message without going back through them.
pub type History {
  pub readonly steps: ProofOnly<List<Transition>> = proof_only([]),
  // For each step, the message that it sends and those that its sample quotes.
  pub readonly mentions: List<List<Mention>> = [],
  positions: Map<Reference, Size> = Map(),
  // For each quote, the latest such message that the quoting side knows of.
  known: Map<Reference, Size> = Map(),
}
  claim @mentions.size == @steps.size
  claim every reference: Reference {
    match @positions.get(reference) {
      some(at) => reference.is_last_met_at(@steps, at)
      none => every step in @steps { not reference.is_met_by(step.event) }
    }
  }
  claim every at, mentioned in @mentions {
    every mention in mentioned { is_between_same_sides(@steps, @steps[at].event, mention) }
  }
  claim every quote: Reference {
    if quote.is_either_way {
      match @known.get(quote) {
        some(at) => quote.is_last_known_at(@steps, @mentions, at)
        none => every at in 0..@steps.size { not quote.is_known_at(@steps, @mentions, at) }
      }
    }
  }

pub fn History.new() -> History {
  claim result.steps.size == 0

  History {}
}

pub fn History.add(edit self, scheme: Scheme, step: Transition) {
  proved require every reference: Reference {
    if makes(scheme, step.event, reference) {
      @steps.any(earlier => reference.is_met_by(earlier.event))
    }
  }

  claim @steps == old @steps + [step]
  claim @mentions == old @mentions + [(old self).mentioned_by(scheme, step.event)]

  at = @mentions.size
  mentioned = @mentioned_by(scheme, step.event)
  prove every mention in mentioned { is_between_same_sides(@steps + [step], step.event, mention) }
  proof step_teaches(@steps, @mentions, step, mentioned)
  if step.event is :send(send) {
    if not send.is_duplicate {
      quoted = quoted_by(send, send.message)
      @positions[repeated_by(send)] = at
      @positions[quoted] = at
      @positions[quoted_back(send, send.message)] = at
      @known[quoted] = at
    }

    if not send.is_dropped { learn(edit @known, send, mentioned) }
  }

  @mentions.push(mentioned)
  @steps = proof_only(@steps + [step])
}

// The messages whose ids are in the sample, if this event comes next.
fn History.mentioned_by(self, scheme: Scheme, event: Event) -> List<Mention> {
  proved require every reference: Reference {
    if makes(scheme, event, reference) { @steps.any(earlier => reference.is_met_by(earlier.event)) }
  }

  // A duplicate has the ids that its original had. A new message has its own, and those it quotes.
  claim every mention: Mention {
    result.has(mention)
      == (event is :send(send)
        and if send.is_duplicate {
          @mentions[@latest(repeated_by(send))].has(mention)
        } else {
          quote = quoted_by(send, mention.message)
          (mention.message == send.message and mention.at == @steps.size)
            or (makes(scheme, event, quote) and mention.at == @to_quote(quote))
        })
  }

  :send(send) = event else return []
  if send.is_duplicate { return @mentions[@latest(repeated_by(send))] }
  quotes =
    made_by(scheme, send).map(quote => Mention { message: quote.message, at: @to_quote(quote) })
  quotes + [Mention { message: send.message, at: @mentions.size }]
}

// The receiver now knows of these messages. It may know of later ones already.
fn learn(edit known: Map<Reference, Size>, received: Send, mentioned: [Mention]) {
  claim has_learned(old known, known, received, mentioned)

  for done, mention in mentioned {
    invariant has_learned(old known, known, received, mentioned[..done])

    edit latest = known.get_or_insert(quoted_back(received, mention.message), mention.at)
    latest = max(latest, mention.at)
  }
}

// The position of the latest such message that the quoting side knows of. If it knows of none, it's
// the latest of all, so that the side can reply "no such payment".
pub fn History.to_quote(self, quote: Reference) -> Size {
  proved require quote.is_either_way and @steps.any(step => quote.is_met_by(step.event))
  claim never panics
  claim if any at in 0..@steps.size { quote.is_known_at(@steps, @mentions, at) } {
    quote.is_last_known_at(@steps, @mentions, result)
  } else {
    quote.is_last_met_at(@steps, result)
  }

  @known.get(quote) else @latest(quote)
}

// The position of the latest step that sends the message.
pub fn History.latest(self, reference: Reference) -> Size {
  proved require @steps.any(step => reference.is_met_by(step.event))
  claim never panics
  claim reference.is_last_met_at(@steps, result)

  @positions.get(reference)
    else panic("the parser refuses a reference that a walk could leave unmet")
}

// A transition that a payment can reach by `route` with no message for its reference.
pub data Unmet { transition: Size, reference: Reference, route: List<Size> }

pub fn first_unmet(scheme: Scheme) -> Unmet? {
  claim if result is none { are_all_met(scheme) }

  flow = scheme.flow()
  for reference, users in users_of(scheme) {
    if first_unmet_use(scheme, flow, reference, users) is some(unmet) { return unmet }
  }

  none
}

// The positions of the transitions that make each reference.
fn users_of(scheme: Scheme) -> Map<Reference, List<Size>> {
  claim lists_users(scheme, scheme.transitions.size, result)

  var users = Map<Reference, List<Size>>()
  for index, transition in scheme.transitions {
    invariant lists_users(scheme, index, users)

    :send(send) = transition.event else continue
    made = made_by(scheme, send)
    for at, reference in made {
      invariant lists_users(scheme, index, users)
      invariant every done in made[..at] { is_listed(users, done, index) }

      users.get_or_insert(reference, []).push(index)
    }
  }

  users
}

// With the transitions that meet the reference closed, a payment should reach none of its users.
fn first_unmet_use(scheme: Scheme, flow: Flow, reference: Reference, users: [Size]) -> Unmet? {
  proved require is_graph_of(scheme, flow)
  claim if result is none {
    every user in users { is_met_before(scheme, reference, user) }
  }

  is_open = scheme.transitions.map(transition => not reference.matches(transition.event))
  is_reached = walks.reached(flow, is_open)

  // A route that hasn't met the reference yet is still in the states that were reached.
  prove every route: Walk, at: Size {
    if scheme.leads_from(scheme.start, route)
        and at < route.size
        and (every earlier in 0..at { is_open[route[earlier]] }) {
      is_reached[flow.edges[route[at]].from]
    }
  } by {
    walks.stays_reached(flow, is_open, is_reached, route, at)  // By induction on its steps.
  }

  index = try users.first_where(user => is_reached[flow.edges[user].from])
  Unmet {
    transition: index,
    reference,
    route: walks.route_to(flow, is_open, flow.edges[index].from),
  }
}

// A duplicate's sample isn't filled in again, so it quotes nothing of its own.
fn made_by(scheme: Scheme, send: Send) -> List<Reference> {
  claim every reference: Reference {
    result.has(reference) == makes(scheme, :send(send), reference)
  }

  if send.is_duplicate { return [repeated_by(send)] }
  scheme.message(send.message).template.filter_map(piece => {
    :id_of(message) = piece else return none
    quoted_by(send, message)
  })
}

// What a reference is, and when it's met.

// Whether the event repeats the message that's referred to, or quotes its id.
pub spec fn makes(scheme: Scheme, event: Event, reference: Reference) -> Bool {
  event is :send(send)
    and reference.from == send.from
    and reference.to == send.to
    and if send.is_duplicate {
      reference.message == send.message and not reference.is_either_way
    } else {
      reference.is_either_way
        and scheme.messages.get(send.message) is some(message)
        and message.template.has(:id_of(reference.message))
    }
}

// A duplicate meets no reference, since it has no id of its own.
pub spec fn Reference.is_met_by(self, event: Event) -> Bool {
  event is :send(send)
    and send.message == @message
    and not send.is_duplicate
    and ((send.from, send.to) == (@from, @to)
      or (@is_either_way and (send.from, send.to) == (@to, @from)))
}

// Whether the step at `at` meets the reference, and no later one does.
pub spec fn Reference.is_last_met_at(self, steps: [Transition], at: Int) -> Bool {
  0 <= at < steps.size
    and @is_met_by(steps[at].event)
    and every later in at + 1..steps.size { not @is_met_by(steps[later].event) }
}

// Whether the side sent the message at `at`, or received a sample that has its id.
pub spec fn knows_of(steps: [Transition], mentions: [List<Mention>], side: Text, at: Int) -> Bool {
  (0 <= at < steps.size and steps[at].event is :send(send) and send.from == side)
    or any later in 0..min(steps.size, mentions.size) {
      steps[later].event is :send(send)
        and send.to == side
        and not send.is_dropped
        and any mention in mentions[later] { mention.at == at }
    }
}

// Whether the step at `at` meets the reference, and the side that makes it knows of that message.
pub spec fn Reference.is_known_at(
  self,
  steps: [Transition],
  mentions: [List<Mention>],
  at: Int,
) -> Bool {
  0 <= at < steps.size and @is_met_by(steps[at].event) and knows_of(steps, mentions, @from, at)
}

pub spec fn Reference.is_last_known_at(
  self,
  steps: [Transition],
  mentions: [List<Mention>],
  at: Int,
) -> Bool {
  @is_known_at(steps, mentions, at)
    and every later in at + 1..steps.size { not @is_known_at(steps, mentions, later) }
}

// One more step tells its sender of that message, and its receiver of those that it mentions.
proof fn step_teaches(
  steps: [Transition],
  mentions: [List<Mention>],
  step: Transition,
  mentioned: List<Mention>,
) {
  require steps.size == mentions.size
  require every earlier in mentions {
    every mention in earlier { mention.at < steps.size }
  }

  require every mention in mentioned { is_between_same_sides(steps + [step], step.event, mention) }
  claim every quote: Reference, at: Int {
    if quote.is_either_way {
      quote.is_known_at(steps + [step], mentions + [mentioned], at)
        == (quote.is_known_at(steps, mentions, at)
          or (step.event is :send(send)
            and ((not send.is_duplicate
                and quote == quoted_by(send, send.message)
                and at == steps.size)
              or (not send.is_dropped
                and quote == quoted_back(send, quote.message)
                and any mention in mentioned {
                  mention.message == quote.message and mention.at == at
                }))))
    }
  }
}

// Whether the mention is of a new message between the same two sides as the event.
spec fn is_between_same_sides(steps: [Transition], event: Event, mention: Mention) -> Bool {
  event is :send(send)
    and mention.at < steps.size
    and quoted_by(send, mention.message).is_met_by(steps[mention.at].event)
}

// Whether each of the receiver's entries has risen to the latest mention, and no other has changed.
spec fn has_learned(
  before: Map<Reference, Size>,
  after: Map<Reference, Size>,
  received: Send,
  mentioned: [Mention],
) -> Bool {
  (every mention in mentioned {
    after.get(quoted_back(received, mention.message)) is some(at) and mention.at <= at
  })
    and every quote: Reference {
      after.get(quote) == before.get(quote)
        or (after.get(quote) is some(at)
          and (before.get(quote) else 0) <= at
          and quote == quoted_back(received, quote.message)
          and mentioned.has(Mention { message: quote.message, at }))
    }
}

// Whether every way from the start to the transition at `index` sends the message first.
spec fn is_met_before(scheme: Scheme, reference: Reference, index: Int) -> Bool {
  every route: Walk, at: Size {
    if scheme.leads_from(scheme.start, route) and at < route.size and route[at] == index {
      any earlier in 0..at {
        reference.is_met_by(scheme.transitions[route[earlier]].event)
      }
    }
  }
}

// Whether no payment can repeat or quote a message before one has been sent.
pub spec fn are_all_met(scheme: Scheme) -> Bool {
  every index, transition in scheme.transitions {
    every reference: Reference {
      if makes(scheme, transition.event, reference) { is_met_before(scheme, reference, index) }
    }
  }
}

// Whether each message that one of these steps repeats or quotes is sent at an earlier one.
pub spec fn are_met_in(scheme: Scheme, steps: [Transition]) -> Bool {
  every at, step in steps {
    every reference: Reference {
      if makes(scheme, step.event, reference) {
        steps[..at].any(earlier => reference.is_met_by(earlier.event))
      }
    }
  }
}

// What holds of every route through the scheme holds of a test's steps.
pub proof fn are_met_on_the_way(scheme: Scheme, steps: List<Transition>) {
  require are_all_met(scheme), scheme.can_begin_with(steps)
  claim are_met_in(scheme, steps)

  route: Walk = steps.map(step => scheme.transitions.find(step) else 0)
  prove every at, step in steps {
    route[at] < scheme.transitions.size and scheme.transitions[route[at]] == step
  }

  prove scheme.leads_from(scheme.start, route)
}

// Whether each of the first `count` transitions is listed under every reference that it makes.
spec fn lists_users(scheme: Scheme, count: Int, users: Map<Reference, List<Size>>) -> Bool {
  every index, transition in scheme.transitions {
    every reference: Reference {
      if index < count and makes(scheme, transition.event, reference) {
        is_listed(users, reference, index)
      }
    }
  }
}

spec fn is_listed(users: Map<Reference, List<Size>>, reference: Reference, index: Int) -> Bool {
  users.get(reference) is some(indexes) and indexes.has(index)
}
