{"diary": {"entries": [
  {"days": "2026-11-01..2026-11-22", "fact": {"hours": 5},
    "is_removed": false, "replaces_extra": false},
  {"days": "2026-11-01..2026-11-22", "fact": {"earned": 205},
    "is_removed": false, "replaces_extra": false, "per": "week"},
  {"days": "2026-11-01..2026-11-07", "fact": {"deduction": ["pension", 30]},
    "is_removed": false, "replaces_extra": false},
  {"days": "2026-11-01..2026-11-07", "fact": {"deduction": ["pension", 18]},
    "is_removed": false, "replaces_extra": true},
  {"days": "2026-11-20", "fact": {"nights": "hospital"},
    "is_removed": true, "replaces_extra": false},
  {"days": "2026-10-29..2026-10-31", "fact": {"nights": "hospital"},
    "is_removed": false, "replaces_extra": false},
  {"days": "2026-11-01..2026-11-03", "fact": {"nights": "home"},
    "is_removed": false, "replaces_extra": false},
  {"days": "2026-11-04..2026-11-08", "fact": {"nights": "care_home"},
    "is_removed": false, "replaces_extra": false},
  {"days": "2026-11-09..2026-11-12", "fact": {"nights": "holiday"},
    "is_removed": false, "replaces_extra": false},
  {"days": "2026-11-13..2026-11-14", "fact": {"nights": "hospital"},
    "is_removed": false, "replaces_extra": false},
  {"days": "2026-11-15..2026-11-24", "fact": {"nights": "home"},
    "is_removed": false, "replaces_extra": false},
  {"days": "2026-11-23", "fact": {"hours": 4.5},
    "is_removed": false, "replaces_extra": false}
]}, "changes": {"items": [
  {"change": {"scheme": "Attendance", "event": "stay_start", "date": "2026-11-20", "place": "hospital"},
    "deadline": "2026-12-04", "state": "open"}
]}}
