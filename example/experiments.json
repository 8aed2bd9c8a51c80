[
  {
    "name": "transfer-form",
    "control": "classic",
    "trial": "guided",
    "takes_effect": "next_launch",
    "screens": ["transfer"],
    "actions": ["transfer_sent"]
  }
]
