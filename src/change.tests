import ./samples { bulb_5, correction, entered, transfer }

test "an action at the bench is the same once it's sent, and needs no history" (action: Action) {
  expect Change(entered([action])[0], () => panic("the history isn't read")) == :act(action)
}

test "a correction comes with the run's history" {
  (fix, earlier) = (correction(1, [bulb_5]), entered([transfer(1, 0)]))
  expect Change(:correct(fix), () => copy earlier) == :correct(fix, earlier)
}
