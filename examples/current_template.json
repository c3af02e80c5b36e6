{
  "opens": "08:30",
  "closes": "16:00",
  "breaks": [
    { "from": "10:30", "to": "10:45" },
    { "from": "12:30", "to": "13:15" }
  ],
  "visit_types": [
    { "name": "New patient", "count": 4, "slot_minutes": 30, "mean_minutes": 32, "spread_minutes": 16, "no_show_percent": 10 },
    { "name": "Follow-up", "count": 10, "slot_minutes": 15, "mean_minutes": 17, "spread_minutes": 7, "no_show_percent": 8 },
    { "name": "Refill", "count": 6, "slot_minutes": 10, "mean_minutes": 8, "spread_minutes": 2 }
  ],
  "current_template": [
    { "start": "08:30", "type": "New patient" },
    { "start": "09:05", "type": "Follow-up" },
    { "start": "09:20", "type": "Follow-up" },
    { "start": "09:40", "type": "Refill" },
    { "start": "09:50", "type": "Follow-up" },
    { "start": "10:10", "type": "Follow-up" },
    { "start": "10:45", "type": "New patient" },
    { "start": "11:20", "type": "Follow-up" },
    { "start": "11:35", "type": "Refill" },
    { "start": "11:45", "type": "Follow-up" },
    { "start": "12:05", "type": "Refill" },
    { "start": "12:15", "type": "Refill" },
    { "start": "13:15", "type": "New patient" },
    { "start": "13:50", "type": "Follow-up" },
    { "start": "14:05", "type": "Follow-up" },
    { "start": "14:25", "type": "Refill" },
    { "start": "14:35", "type": "New patient" },
    { "start": "15:10", "type": "Follow-up" },
    { "start": "15:25", "type": "Refill" },
    { "start": "15:35", "type": "Follow-up" }
  ]
}
