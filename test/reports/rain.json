{
  "outdoor": {"temperature_c": 32, "humidity_percent": 65},
  "pupil": {"fresh_air_lps": 5},
  "coil": {"rows": 6, "face_area_m2": 0.6, "water_lps": 1.5},
  "rooms": [
    {"name": "West", "pupils": 36, "max_airflow_lps": 450, "heat_w": 3600, "walls_w_per_k": 150},
    {"name": "Shaded", "pupils": 40, "max_airflow_lps": 320, "heat_w": 300, "leak_lps": 30}
  ],
  "periods": [
    {"name": "Rain", "hours": 2.5, "outdoor": {"temperature_c": 25, "humidity_percent": 98},
     "rooms": [{"name": "West", "heat_w": 300}, {"name": "Shaded", "pupils": 30, "heat_w": 100}]},
    {"name": "Afternoon", "hours": 4}
  ]
}
