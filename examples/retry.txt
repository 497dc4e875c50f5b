title Transfer with a retry
sides sender, switch
features recall

bank Alder plays sender
  supports recall
bank Birch plays sender

start new
states sent, lost, waiting
finish settled, returned

message transfer
message status
  | <Status id="${id}" about="${id of transfer}" to="${to}"/>
message recall

new -> sent: sender sends transfer to switch
new -> lost: sender sends transfer to switch, dropped
lost -> waiting: sender times out after 20s
waiting -> sent: sender resends transfer to switch
sent -> settled: switch sends status to sender
  check sender: the payer is debited exactly once
settled -> returned: sender sends recall to switch
  needs recall
