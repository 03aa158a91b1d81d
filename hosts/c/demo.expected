boot
  issue write 1
freeze
  complete write 1
  issue flush 2
still draining
  complete flush 2
drained: swap the image
the new image can take over: resume
  issue write 3
  issue read 5
  complete read 5
  refuse a completion for a command that the device doesn't hold
freeze
stalled
  the device has write 3
  still waiting: write 4
abort the update and resume
  issue read 6
  complete read 6
  complete write 3
  issue write 4
  complete write 4
turn down an update that has another layout number
  issue read 7
  complete read 7
freeze
drained: swap the image
the new image can't take over: go back to the old one and resume
  issue write 8
  complete write 8
  issue write 9
freeze
  collect cancelled read 12
  refuse to cancel a command that isn't waiting or parked
stalled
  the device has write 9
  still waiting: flush 10
reset the device
  fail write 9
  collect failed write 9
  collect dropped flush 10
drained: swap the image
the new image can take over: resume
  issue write 11
  complete write 11
freeze
drained: swap the image
the new image can't take over: go back to the old one and resume
  issue write 13
  complete write 13
