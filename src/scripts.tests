import ./parse { parse }
import ./walks

const description = """
  title Small payment
  sides payer, hub, payee
  bank Ash plays payer
  start new
  states sent, lost, late
  finish refunded
  message pay
  new -> sent: payer sends pay to hub
  sent -> lost: hub sends pay to payee, dropped
    check payee: nothing is credited
  lost -> late: hub times out after 20s
  late -> refunded: payer does the refund
    check payer: the balance is as it was
  """

fn written_for(side: Str, more_lines: Str = "") -> Text {
  scheme = parse("{description}\n{more_lines}")
  suite = plan.plan(scheme)[0]
  expect suite.walks.size == 1
  test = suite.test_at(0, scheme, walks.unique_edges(suite.walks))
  write(scheme, test, samples.for_test(scheme, test), side)
}

test "a bank's script" {
  expect written_for("payer") == """
    Small payment
    Test T001: script for Ash as payer

    With: the simulator as hub, the simulator as payee
    Payment id: T001-PAY
    This test is here to cover:
      new -> sent: payer sends pay to hub
      sent -> lost: hub sends pay to payee, dropped
      lost -> late: hub times out after 20s
      late -> refunded: payer does the refund

    Every side has the same step numbers. Begin each step when the one before is done.

    1. SEND pay to hub.
       Id T001-M01, as in messages/T001-M01-pay.json
    2. WAIT while hub sends pay to payee, dropped
    3. WAIT while hub times out after 20s
    4. DO the refund
       CHECK: the balance is as it was

    The payment ends in the state refunded.
    You pass if each step and check went as written, and you sent and received nothing else.

    """
}

test "its counterparts receive, drop and time out" {
  expect written_for("hub").contains("""
    1. RECEIVE pay from payer.
       Id T001-M01, as in messages/T001-M01-pay.json
    2. SEND pay to payee. It will be dropped on purpose.
       Id T001-M02, as in messages/T001-M02-pay.json
    3. TIME OUT after 20s.
    4. WAIT while payer does the refund

    """)
  expect written_for("payee").contains("""
    2. DROP pay from hub on purpose. Don't process or answer it.
       Id T001-M02, as in messages/T001-M02-pay.json
       CHECK: nothing is credited
    3. WAIT
    """)
}

test "a duplicate is called one at both ends" {
  send = Send { from: "payer", to: "hub", message: "pay", is_duplicate: true }
  expect sentence(:send(send), :send(send)) == "SEND an exact duplicate of pay to hub."
  expect sentence(:receive(send), :send(send)) == "RECEIVE an exact duplicate of pay from payer."
}

test "a step has each of its side's checks, however many there are" {
  checks = ["a", "b", "c", "d", "e"]
  more = checks.map(text => "check hub: not {text}\ncheck payer: {text}").join("\n")
  expect written_for("payer", more).contains(
    "CHECK: the balance is as it was\n{checks.map(text => "   CHECK: {text}\n").join("")}\n"
  )
}
