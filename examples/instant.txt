# An instant credit transfer through a switch, with cut-down ISO 20022 messages.
title Instant credit transfer

sides sender, switch, receiver
features retry, enquiry, recall

bank Alder plays sender, receiver
  supports retry, enquiry, recall
bank Birch plays sender, receiver
  supports retry
bank Cedar plays receiver

pair Alder as sender, Birch as receiver

start new
states unsent, submitted, forwarded, lost, accepted, refused, expired, canceled
states committed, unconfirmed, queried, recall-asked, recall-passed, return-sent, recall-refused
finish settled, rejected, reversed, returned, kept

message transfer
  | <FIToFICstmrCdtTrf>
  |   <GrpHdr><MsgId>${id}</MsgId><NbOfTxs>1</NbOfTxs></GrpHdr>
  |   <CdtTrfTxInf>
  |     <PmtId><EndToEndId>${payment}</EndToEndId></PmtId>
  |     <IntrBkSttlmAmt Ccy="EUR">125.00</IntrBkSttlmAmt>
  |     <DbtrAgt><FinInstnId><Nm>${player of sender}</Nm></FinInstnId></DbtrAgt>
  |     <CdtrAgt><FinInstnId><Nm>${player of receiver}</Nm></FinInstnId></CdtrAgt>
  |   </CdtTrfTxInf>
  | </FIToFICstmrCdtTrf>

message acceptance
  | <FIToFIPmtStsRpt>
  |   <GrpHdr><MsgId>${id}</MsgId></GrpHdr>
  |   <OrgnlGrpInfAndSts><OrgnlMsgId>${id of transfer}</OrgnlMsgId></OrgnlGrpInfAndSts>
  |   <TxInfAndSts><OrgnlEndToEndId>${payment}</OrgnlEndToEndId><TxSts>ACCP</TxSts></TxInfAndSts>
  | </FIToFIPmtStsRpt>

message rejection
  | <FIToFIPmtStsRpt>
  |   <GrpHdr><MsgId>${id}</MsgId></GrpHdr>
  |   <OrgnlGrpInfAndSts><OrgnlMsgId>${id of transfer}</OrgnlMsgId></OrgnlGrpInfAndSts>
  |   <TxInfAndSts><OrgnlEndToEndId>${payment}</OrgnlEndToEndId><TxSts>RJCT</TxSts></TxInfAndSts>
  | </FIToFIPmtStsRpt>

# These have no sample here, so each gets a plain one.
message status-request
message cancellation
message recall-request
message recall-refusal
message return

# The payment goes through, or the receiver refuses it.
new -> submitted: sender sends transfer to switch
  check sender: the amount is reserved on the payer's account
submitted -> forwarded: switch sends transfer to receiver
forwarded -> accepted: receiver sends acceptance to switch
accepted -> committed: switch sends acceptance to receiver
  check receiver: the payee is credited exactly once
committed -> settled: switch sends acceptance to sender
  check sender: the payer is debited exactly once
forwarded -> refused: receiver sends rejection to switch
refused -> rejected: switch sends rejection to sender
  check sender: the reservation is released

# Duplicates
new -> unsent: sender sends transfer to switch, dropped
  needs retry of sender
unsent -> submitted: sender resends transfer to switch
accepted -> accepted: switch resends transfer to receiver
  check receiver: it's recognized as a duplicate, and no second payment is opened
settled -> settled: switch resends acceptance to sender
  check sender: the payer isn't debited again

# Timeouts
submitted -> lost: switch sends transfer to receiver, dropped
forwarded -> lost: receiver sends acceptance to switch, dropped
lost -> expired: switch times out after 20s
committed -> unconfirmed: switch sends acceptance to sender, dropped
  needs enquiry of sender
unconfirmed -> queried: sender times out after 25s
  check sender: the reservation is kept
queried -> committed: sender sends status-request to switch

# Reversals
expired -> canceled: switch sends cancellation to receiver
  check receiver: the payee's balance is as it was before the test
canceled -> reversed: switch sends rejection to sender
  check sender: the reservation is released
settled -> recall-asked: sender sends recall-request to switch
  needs recall
recall-asked -> recall-passed: switch sends recall-request to receiver
recall-passed -> return-sent: receiver sends return to switch
  check receiver: the payee is debited the whole amount
return-sent -> returned: switch sends return to sender
  check sender: the payer is credited the whole amount
recall-passed -> recall-refused: receiver sends recall-refusal to switch
recall-refused -> kept: switch sends recall-refusal to sender
