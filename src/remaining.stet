// Decides which scripts a round needs, if it's only for what the banks have still to pass.
import ./plan { ScriptId, Test }
import ./scheme { Event, Scheme }
import ./scripts
import ./sheet { Row }

// The scripts that the banks have still to pass.
pub type ToPass = Set<ScriptId>

pub fn to_pass(rows: [Row]) -> ToPass {
  claim every script: ScriptId {
    result.has(script) == any row in rows { row.script == script and row.entry.outcome != :passed }
  }

  Set.of(rows.filter(row => row.is_to_pass()).map(row => row.script))
}

// The sides whose scripts are written, which is none unless a bank has still to pass the test.
// A bank that has passed is needed again if it takes part in a step, since its partner would
// otherwise wait for something that nobody does.
pub fn sides_to_write(scheme: Scheme, test: Test, to_pass: ToPass) -> List<Text> {
  spec is_to_run = any seat in test.lineup { to_pass.has(ScriptId { test: test.name, seat }) }
  claim every side: Text {
    result.has(side) == (is_to_run and scheme.sides.has(side) and is_needed(test, to_pass, side))
  }

  // No script that a bank has still to pass is left out.
  claim every seat in test.lineup {
    if to_pass.has(ScriptId { test: test.name, seat }) and scheme.sides.has(seat.side) {
      result.has(seat.side)
    }
  }

  // If anyone gets a script, so do both ends of every message.
  claim every step in test.steps {
    if not result.is_empty() and step.event is :send(send) {
      (not scheme.sides.has(send.from) or result.has(send.from))
        and (not scheme.sides.has(send.to) or result.has(send.to))
    }
  }

  due = test.lineup.filter(seat => to_pass.has(ScriptId { test: test.name, seat }))
  if due.is_empty() { return [] }

  scheme.sides.filter(side => {
    test.bank(side) is none
      or due.any(seat => seat.side == side)
      or test.steps.any(step => takes_part(side, step.event))
  })
}

fn takes_part(side: Str, event: Event) -> Bool {
  match event {
    :send(send) => send.from == side or send.to == side
    :timeout(actor, _) | :action(actor, _) => actor == side
  }
}

// Whether the side is the simulator's, is still to pass, or is told to do more than wait.
spec fn is_needed(test: Test, to_pass: ToPass, side: Text) -> Bool {
  (every seat in test.lineup { seat.side != side })
    or (any seat in test.lineup {
      seat.side == side and to_pass.has(ScriptId { test: test.name, seat })
    })
    or any instruction in scripts.instructions(test.steps, side) { instruction is not :wait }
}
