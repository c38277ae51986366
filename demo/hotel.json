{
  "old_plan": {"east": 1, "middle": 6, "west": 11, "lobby": 36, "bar": 40, "gym": 44},
  "new_plan": {"east": 6, "middle": 11, "west": 1, "lobby": 40, "bar": 48, "gym": 36},
  "spare_channels": [149],
  "interference": {"east": ["middle", "west"], "middle": ["west"], "lobby": ["bar", "gym"]},
  "coverage": {
    "east": ["101", "102"],
    "middle": ["101", "102", "103", "104"],
    "west": ["103", "104"],
    "lobby": ["lounge"],
    "bar": ["lounge"],
    "gym": ["fitness"]
  }
}
