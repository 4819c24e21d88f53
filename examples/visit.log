hello 20
ack 1
next      # This update is never answered,
timeout   # so it's sent again in full.
ack 3
next
ack 4
reset
ack 5
