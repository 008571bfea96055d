{
  "download_slots": 2,
  "download_time": "30m",
  "install_time": "15m",
  "min_battery": 40,
  "offline_after": "5m",
  "silence_limit": "30m",
  "observation": "2h",
  "shops": {
    "bakery": {
      "zone": "Europe/London",
      "open": ["mon-sat 07:00-18:00"],
      "quiet": ["22:00-05:00"]
    },
    "airport": {
      "zone": "Asia/Singapore",
      "open": ["00:00-24:00"],
      "quiet": ["00:00-24:00"]
    }
  },
  "models": {
    "P400": {
      "version": "2.0",
      "waves": [
        { "size": 3, "max_failures": 1 },
        { "after_passed": 2, "size": 50, "max_failures": 3 },
        { "after_passed": 40, "max_failures": 20 }
      ]
    }
  }
}
