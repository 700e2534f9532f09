{
  "time_zone": "UTC",
  "channels": {
    "instagram": {
      "days": ["mon", "tue", "wed", "thu", "fri", "sat", "sun"],
      "times": ["11:00", "15:00", "19:00"],
      "spacing_minutes": 480,
      "max_characters": 2200,
      "min_pictures": 1,
      "max_pictures": 10
    },
    "mastodon": {
      "days": ["mon", "tue", "wed", "thu", "fri"],
      "times": ["09:00", "11:00", "13:00", "15:00", "17:00"],
      "spacing_minutes": 180,
      "max_characters": 500,
      "max_pictures": 4
    }
  }
}
