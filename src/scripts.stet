// Turns a test into a script for each side. Every script has every step, under the same number.
import ./plan { Test }
import ./samples { Sample }
import ./scheme { Event, Scheme, Send, Transition }

// What one side does at one step.
pub type Instruction =
  | send(Send)
  | receive(Send)
  | drop(Send)
  | time_out(limit: Text)
  | act(what: Text)
  | wait

pub fn instructions(steps: [Transition], side: Str) -> List<Instruction> {
  steps.map(step => instruction(step.event, side))
}

fn instruction(event: Event, side: Str) -> Instruction {
  match event {
    :send(send) if send.from == side => :send(send)
    :send(send) if send.to == side => if send.is_dropped { :drop(send) } else { :receive(send) }
    :timeout(actor, limit) if actor == side => :time_out(limit)
    :action(actor, what) if actor == side => :act(what)
    :send(_) | :timeout(_, _) | :action(_, _) => :wait
  }
}

pub proof fn scripts_match(steps: [Transition], side: Text, at: Size) {
  require at < steps.size
  claim instructions(steps, side).size == steps.size

  // Each message of the test is sent, in its sender's script.
  claim if steps[at].event is :send(send) { instructions(steps, send.from)[at] == :send(send) }

  // What a script sends is received or deliberately dropped in its counterpart, at the same step.
  claim if instructions(steps, side)[at] is :send(send) {
    send.from == side
      and send.to != side
      and instructions(steps, send.to)[at]
        == if send.is_dropped { :drop(send) } else { :receive(send) }
  }

  // No script waits for a message that's never sent, or takes one that's meant for another side.
  claim if instructions(steps, side)[at] is :receive(send) | :drop(send) {
    send.to == side and instructions(steps, send.from)[at] == :send(send)
  }

  // A timeout or an action is for its own side alone, and the others wait.
  claim if steps[at].event is :timeout(actor, limit) {
    instructions(steps, side)[at] == if side == actor { :time_out(limit) } else { :wait }
  }

  claim if steps[at].event is :action(actor, what) {
    instructions(steps, side)[at] == if side == actor { :act(what) } else { :wait }
  }
}

// The script as its player reads it.
pub fn write(scheme: Scheme, test: Test, messages: [Sample?], side: Str) -> Text {
  "{scheme.title}\n{below_title(scheme, test, messages, side)}"
}

pub fn below_title(scheme: Scheme, test: Test, messages: [Sample?], side: Str) -> Text {
  others =
    scheme.sides.filter(other => other != side).map(other => "{test.player(other)} as {other}")
  var text = "Test {test.name}: script for {test.player(side)} as {side}\n\n"
  if not others.is_empty() { text += "With: {others.join(", ")}\n" }
  text += "Payment id: {samples.payment_id(test)}\n"
  text += "This test is here to cover:\n"
  for wording in test.purpose { text += "  {wording}\n" }
  text += "\nEvery side has the same step numbers. Begin each step when the one before is done.\n\n"

  for at, instruction in instructions(test.steps, side) {
    step = test.steps[at]
    label = "{at + 1}. "
    indent = " ".repeat(label.size)
    text += "{label}{sentence(instruction, step.event)}\n"
    if named_sample(instruction, messages[at]) is some(sample) {
      text += "{indent}Id {sample.id}, as in {sample.path}\n"
    }

    for check in step.checks {
      if check.side == side { text += "{indent}CHECK: {check.text}\n" }
    }
  }

  last = test.steps.last() else panic("a walk has a step")
  text += "\nThe payment ends in the state {last.to}.\n"
  text
    + "You pass if each step and check went as written, and you sent and received nothing else.\n"
}

// The sample that a script names at a step. A side that waits isn't given the step's message.
pub fn named_sample(instruction: Instruction, message: Sample?) -> read Sample? {
  if instruction is :wait { none } else { message }
}

fn sentence(instruction: Instruction, event: Event) -> Text {
  match instruction {
    :send(send) => {
      warning = if send.is_dropped { " It will be dropped on purpose." } else { "" }
      "SEND {noun(send)} to {send.to}.{warning}"
    }
    :receive(send) => "RECEIVE {noun(send)} from {send.from}."
    :drop(send) => "DROP {noun(send)} from {send.from} on purpose. Don't process or answer it."
    :time_out(limit) => "TIME OUT after {limit}."
    :act(what) => "DO {what}"
    :wait => "WAIT while {event.wording()}"
  }
}

fn noun(send: Send) -> Text {
  if send.is_duplicate { "an exact duplicate of {send.message}" } else { send.message }
}
