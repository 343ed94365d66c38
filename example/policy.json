{
  "grace_days": 3,
  "promise_grace_days": 2,
  "max_promise_days": 45,
  "dispute_pauses": "amount",
  "closed_days": ["Saturday", "Sunday"],
  "ladder": [
    {"name": "Friendly reminder", "action": "letter", "wait_days": 10, "text": [
      "{date}",
      "",
      "Dear {customer},",
      "",
      "Our records show that these invoices are overdue:",
      "",
      "{invoices}",
      "",
      "We aren't asking for the ${disputed} in dispute.",
      "Please pay ${total} by {pay_by}. If it's already on its way, thank you.",
      "",
      "Accounts Receivable"
    ]},
    {"name": "Phone call", "action": "call", "wait_days": 7},
    {"name": "Final notice", "action": "letter", "wait_days": 7, "text": [
      "{date}",
      "",
      "FINAL NOTICE",
      "",
      "Dear {customer},",
      "",
      "We called you about your account on {last_date}.",
      "You promised ${promised} by {promised_by}, and we didn't have it all in time.",
      "These invoices are overdue:",
      "",
      "{invoices}",
      "",
      "We aren't asking for the ${disputed} in dispute.",
      "Unless we have ${total} by {pay_by}, we will hold your orders.",
      "",
      "Accounts Receivable"
    ]},
    {"name": "Credit hold", "action": "hold", "wait_days": 30}
  ]
}
