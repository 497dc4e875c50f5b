// The descriptions that the tests of several subjects share.

// Some of its transitions are left out, for each reason that there can be.
pub const with_gaps = """
  title Small payment
  sides payer, payee
  features recall, refund
  bank Ash plays payer
    supports recall
  bank Elm plays payee
  start new
  states lost, recalled, stuck, orphan
  finish paid, expired, returned
  message pay
  message recall
  new -> paid: payer sends pay to payee
    check payee: the account is credited
  new -> lost: payer sends pay to payee, dropped
  lost -> expired: payer times out after 20s
  paid -> recalled: payer sends recall to payee
    needs recall
  recalled -> returned: payee does the reversal
  paid -> returned: payee does a refund
    needs refund
  new -> stuck: payer does nothing
  orphan -> paid: payee does magic
  """

// Alder takes T001, which is recalled, and T002, which is rejected. Birch lacks recalls, so it
// takes T003, which settles, and T004, which is rejected.
pub const credit_transfer = """
  title Credit transfer
  sides sender, switch
  features recall
  bank Alder plays sender
    supports recall
  bank Birch plays sender
  start new
  states sent, asked
  finish settled, rejected, returned
  message transfer
    | <Transfer id="$\{id}" amount="125.00"/>
  message acceptance
  message rejection
    | <Rejected id="$\{id}" about="$\{id of transfer}"/>
  message recall
  new -> sent: sender sends transfer to switch
  sent -> settled: switch sends acceptance to sender
  sent -> rejected: switch sends rejection to sender
  settled -> asked: sender sends recall to switch
    needs recall
  asked -> returned: switch sends acceptance to sender

  """

// Alder takes T001 and T002, and Birch takes T003 and T004. T002 and T004 resend a lost transfer.
pub const with_retry: Text = readme_example.utf8_lossy()
const readme_example: [u8] = embed "../../examples/retry.txt"

// The rows of a sheet for `credit_transfer` or `with_retry`.
pub const all_passed = """
  T001,Alder as sender,pass,
  T002,Alder as sender,pass,log 17
  T003,Birch as sender,pass,
  T004,Birch as sender,pass,
  """

pub const one_failed = """
  T001,Alder as sender,pass,
  T002,Alder as sender,pass,log 17
  T003,Birch as sender,pass,
  T004,Birch as sender,fail,no release
  """

// Each bank takes two tests alone, and then T005 and T006 together.
pub const paired = """
  title Paired
  sides sender, receiver
  bank Alder plays sender
  bank Birch plays receiver
  pair Birch as receiver, Alder as sender
  start new
  finish accepted, refused
  states sent
  message transfer
  message yes
  message no
  new -> sent: sender sends transfer to receiver
  sent -> accepted: receiver sends yes to sender
  sent -> refused: receiver sends no to sender

  """

// The switch passes a transfer on. Each bank takes one test alone, and then T003 together.
pub const relayed = """
  title Paired
  sides sender, switch, receiver
  bank Alder plays sender
  bank Birch plays receiver
  pair Alder as sender, Birch as receiver
  start new
  states sent
  finish settled
  message transfer
  new -> sent: sender sends transfer to switch
  sent -> settled: switch sends transfer to receiver

  """

// A sheet for `relayed`, on which Alder has failed the paired test and Birch has passed it.
pub const relayed_sheet = """
  test,bank,result,note (issue 57fccdafd48f)
  T001,Alder as sender,pass,
  T002,Birch as receiver,pass,
  T003,Alder as sender,fail,sent late
  T003,Birch as receiver,pass,

  """
