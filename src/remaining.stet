// Decides which scripts a round needs, if it's only for what the banks have still to pass.
import ./plan { Test }
import ./scheme { Event, Scheme, Seat }
import ./sheet { Row }

// Banks' scripts, each by its test's name and its seat.
pub type ToPass = Set<(Text, Seat)>

pub fn to_pass(rows: [Row]) -> ToPass {
  Set.of(rows.filter(row => row.is_to_pass()).map(row => (row.test, row.seat)))
}

// The sides whose scripts are written, which is none unless a bank has still to pass the test.
// A bank that has passed is needed again if it takes part in a step, since its partner would
// otherwise wait for something that nobody does.
pub fn sides_to_write(scheme: Scheme, test: Test, to_pass: ToPass) -> List<Text> {
  due = test.lineup.filter(seat => to_pass.has((test.name, seat)))
  if due.is_empty() { return [] }

  scheme.sides.filter(side => {
    test.bank(side) is none
      or due.any(seat => seat.side == side)
      or test.steps.any(step => takes_part(side, step.event))
  })
}

fn takes_part(side: Str, event: Event) -> Bool {
  match event {
    :send(send) => send.from == side or send.to == side
    :timeout(actor, _) | :action(actor, _) => actor == side
  }
}
