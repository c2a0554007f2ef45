{"diary": {"entries": [
  {"days": "2026-11-01..2026-11-14", "fact": {"hours": 2.0},
    "is_removed": false, "replaces_extra": false},
  {"days": "2026-11-15..2026-11-17", "fact": {"hours": 6.0},
    "is_removed": false, "replaces_extra": false},
  {"days": "2026-11-01..2026-11-07", "fact": {"earned": 420.0},
    "is_removed": false, "replaces_extra": false},
  {"days": "2026-11-08..2026-11-14", "fact": {"earned": 150.0},
    "is_removed": false, "replaces_extra": false}
]}, "changes": {"items": [
  {"change": {"scheme": "Carer", "event": "low_hours", "date": "2026-11-01"},
    "deadline": "2026-11-29", "state": "open"},
  {"change": {"scheme": "Carer", "event": "high_earnings", "date": "2026-11-01"},
    "deadline": "2026-11-29", "state": "open"},
  {"change": {"scheme": "Carer", "event": "lower_earnings", "date": "2026-11-08"},
    "deadline": "2026-12-06", "state": "open"}
]}}
