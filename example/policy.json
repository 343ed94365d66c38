{
  "grace_days": 3,
  "promise_grace_days": 2,
  "max_promise_days": 45,
  "dispute_pauses": "amount",
  "ladder": [
    {"name": "Friendly reminder", "action": "letter", "wait_days": 10},
    {"name": "Phone call", "action": "call", "wait_days": 7},
    {"name": "Final notice", "action": "letter", "wait_days": 7},
    {"name": "Credit hold", "action": "hold", "wait_days": 30}
  ]
}
