{
  "old_plan": {"east": 1, "middle": 5, "west": 9, "lobby": 36, "bar": 60, "gym": 165},
  "new_plan": {"east": 5, "middle": 9, "west": 1, "lobby": 52, "bar": 100, "gym": 44},
  "spare_channels": [149, 13],
  "radios": {
    "east": {"band": "2.4", "width": 20},
    "middle": {"band": "2.4", "width": 20},
    "west": {"band": "2.4", "width": 20},
    "lobby": {"band": "5", "width": 80, "channels": [36, 52, 149]},
    "bar": {"band": "5", "width": 40},
    "gym": {"band": "5", "width": 20}
  },
  "interference": {"east": ["middle", "west"], "middle": ["west"], "lobby": ["bar", "gym"]},
  "coverage": {
    "east": ["101", "102"],
    "middle": ["101", "102", "103", "104"],
    "west": ["103", "104"],
    "lobby": ["lounge"],
    "bar": ["lounge"],
    "gym": ["fitness"]
  }
}
