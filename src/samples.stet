// Gives each message of a test an id, and fills in a sample of it.
import ./plan { Test }
import ./references { History }
import ./scheme { Event, Piece, Scheme, Send, simulator_prefix }

// `path` is relative to the folder of the script that names it.
pub data Sample { id: Text, path: Text, contents: Text }

pub fn payment_id(test: Test) -> Text { "{test.name}-PAY" }

// Steps are numbered from 1 in the scripts, and so in the ids.
fn message_id(test: Test, at: Size) -> Text { "{test.name}-M{(at + 1).zero_pad(2)}" }

// The sample for each step that sends a message. A duplicate has its original's, id and all.
pub fn for_test(scheme: Scheme, test: Test) -> List<Sample?> {
  proved require references.are_met_in(scheme, test.steps)
  claim result.size == test.steps.size
  claim every at in 0..result.size { is_sample_of(test, result, at) }

  var samples = List<Sample?>(), history = History()
  for at, step in test.steps {
    invariant history.steps == test.steps[..at]

    next: Sample? = match step.event {
      :send(send) if send.is_duplicate => samples[history.latest(references.repeated_by(send))]
      :send(send) => sample(scheme, test, history, at, send)
      :timeout(_, _) | :action(_, _) => none
    }

    samples.push(next)
    history.add(scheme, step)
  }

  samples
}

fn sample(scheme: Scheme, test: Test, history: History, at: Size, send: Send) -> Sample {
  proved require references.are_met_in(scheme, test.steps)
  proved require at < test.steps.size
    and test.steps[at].event == :send(send)
    and not send.is_duplicate
    and history.steps == test.steps[..at]
  claim result.id == message_id(test, at)

  written = scheme.message(send.message).template
  template = if written.is_empty() { plain_template(send.message) } else { written }
  id = message_id(test, at)

  // Only names and ids are filled in, and no format needs those escaped.
  contents = template
    .map(piece => match piece {
      :text(text) => text
      :id => id
      :id_of(message) => message_id(test, history.to_quote(references.quoted_by(send, message)))
      :payment => payment_id(test)
      :from => party(test, send.from)
      :to => party(test, send.to)
      :player(side) => party(test, side)
    })
    .join("")

  Sample { id, path: "messages/{id}-{send.message}.{extension(contents)}", contents }
}

fn party(test: Test, side: Str) -> Text {
  if test.bank(side) is some(bank) { bank } else { "{simulator_prefix}{side}" }
}

// For a message whose description has no sample.
fn plain_template(message: Str) -> List<Piece> {
  claim every piece in result { piece is not :id_of(_) }

  [
    :text("\{\"message\": \"{message}\", \"id\": \""),
    :id,
    :text(`", "payment": "`),
    :payment,
    :text(`", "from": "`),
    :from,
    :text(`", "to": "`),
    :to,
    :text("\"}\n"),
  ]
}

// A brace alone doesn't make JSON, since a SWIFT MT message begins with one too.
fn extension(contents: Str) -> Str {
  start = contents.trim_start()
  if start.starts_with("<") { return "xml" }
  inside = start.strip_prefix("\{") else return "txt"
  if inside.trim_start().get(0) is some('"' | '}') { "json" } else { "txt" }
}

// A new message has its own step's id, and a duplicate copies the latest that went the same way.
spec fn is_sample_of(test: Test, samples: [Sample?], at: Int) -> Bool {
  0 <= at < samples.size and at < test.steps.size and match test.steps[at].event {
    :send(send) if send.is_duplicate => samples[at] is not none and any earlier in 0..at {
      could_be_original(test.steps[earlier].event, send)
        and samples[earlier] == samples[at]
        and every later in earlier + 1..at { not could_be_original(test.steps[later].event, send) }
    }
    :send(_) => samples[at] is some(sample) and sample.id == message_id(test, at)
    :timeout(_, _) | :action(_, _) => samples[at] is none
  }
}

spec fn could_be_original(event: Event, duplicate: Send) -> Bool {
  event is :send(send)
    and not send.is_duplicate
    and (send.message, send.from, send.to) == (duplicate.message, duplicate.from, duplicate.to)
}

// No two steps of a test have the same id.
pub proof fn ids_differ(test: Test, first: Size, second: Size) {
  claim (message_id(test, first) == message_id(test, second)) == (first == second)
}
