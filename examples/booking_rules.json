{
  "opens": "08:30",
  "closes": "16:00",
  "breaks": [
    { "from": "10:30", "to": "10:45" },
    { "from": "12:30", "to": "13:15" }
  ],
  "visit_types": [
    {
      "name": "New patient", "count": 4, "slot_minutes": 30, "mean_minutes": 32, "spread_minutes": 16, "no_show_percent": 10,
      "most_in_a_row": 2
    },
    {
      "name": "Follow-up", "count": 10, "slot_minutes": 15, "mean_minutes": 17, "spread_minutes": 7, "no_show_percent": 8,
      "fixed_starts": ["09:35"]
    },
    {
      "name": "Refill", "count": 6, "slot_minutes": 10, "mean_minutes": 8, "spread_minutes": 2,
      "windows": [{ "from": "09:00", "to": "12:00" }]
    }
  ]
}
