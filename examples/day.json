{
  "outdoor": {"temperature_c": 31, "humidity_percent": 75},
  "pupil": {"fresh_air_lps": 5},
  "coil": {"rows": 6, "face_area_m2": 1.2, "water_lps": 3},
  "rooms": [
    {"name": "1A west", "pupils": 36, "max_airflow_lps": 900, "heat_w": 5200, "walls_w_per_k": 220},
    {"name": "1B", "pupils": 40, "max_airflow_lps": 800, "heat_w": 1800, "walls_w_per_k": 150},
    {"name": "1C shaded", "pupils": 40, "max_airflow_lps": 800, "heat_w": 300, "leak_lps": 40},
    {"name": "Music", "pupils": 24, "max_airflow_lps": 500, "heat_w": 200, "leak_lps": 35}
  ],
  "periods": [
    {"name": "Morning", "hours": 3, "outdoor": {"temperature_c": 27, "humidity_percent": 88},
     "rooms": [{"name": "1A west", "heat_w": 1200}, {"name": "1B", "heat_w": 1500}]},
    {"name": "Rain", "hours": 2, "outdoor": {"temperature_c": 25, "humidity_percent": 98},
     "rooms": [{"name": "1A west", "heat_w": 400}, {"name": "1B", "heat_w": 400}]},
    {"name": "Afternoon", "hours": 2},
    {"name": "Choir", "hours": 1,
     "rooms": [{"name": "1B", "pupils": 28}, {"name": "Music", "pupils": 36, "leak_lps": 20}]},
    {"name": "After school", "hours": 2,
     "rooms": [{"name": "1A west", "pupils": 0, "shut": true},
               {"name": "1B", "pupils": 0, "shut": true},
               {"name": "1C shaded", "pupils": 0, "shut": true}]}
  ]
}
