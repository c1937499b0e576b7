{
  "time_zone": "Europe/London",
  "gatherings": {
    "fajr": { "lasts": 15, "quiet_before": 2, "quiet_after": 3 },
    "dhuhr": { "lasts": 10, "quiet_before": 2, "quiet_after": 3 },
    "jumuah": { "lasts": 40, "quiet_before": 2, "quiet_after": 3 },
    "asr": { "lasts": 10, "quiet_before": 2, "quiet_after": 3 },
    "maghrib": { "lasts": 10, "quiet_before": 2, "quiet_after": 3 },
    "isha": { "lasts": 15, "quiet_before": 2, "quiet_after": 3 },
    "taraweeh": { "lasts": 75, "quiet_before": 2, "season": "ramadan_evenings", "follows": "isha" },
    "eid": { "lasts": 45, "quiet_before": 2, "season": "eid" },
    "funeral": { "lasts": 10, "quiet_before": 2, "quiet_after": 5 }
  },
  "equipment": {
    "lights": {
      "on": ["echo", "relay", "1", "on"],
      "off": ["echo", "relay", "1", "off"],
      "join_within": 45,
      "needs": [{ "before": 30, "after": 20 }, { "for": ["jumuah"], "before": 60, "after": 30 }]
    },
    "ventilation": {
      "on": ["echo", "relay", "2", "on"],
      "off": ["echo", "relay", "2", "off"],
      "join_within": 20,
      "needs": [
        { "before": 10, "after": 10 },
        { "for": ["maghrib"], "season": "ramadan_days", "before": 30, "after": 65 }
      ]
    }
  },
  "announcements": {
    "silence-phones": {
      "command": ["echo", "Please silence your phones."],
      "when": { "before": 5 }
    },
    "leave-quietly": {
      "command": ["echo", "Please leave quietly."],
      "for": ["fajr", "isha"],
      "when": { "after": 5 },
      "max_wait": 15
    },
    "iftar": {
      "command": ["echo", "Iftar is served in the hall."],
      "for": ["maghrib"],
      "season": "ramadan_days",
      "when": { "after": 3 }
    },
    "funeral-call": {
      "command": ["echo", "Please form rows for the funeral prayer."],
      "for": ["funeral"],
      "when": { "before": 1 },
      "routine": false
    }
  }
}
