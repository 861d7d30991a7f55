{
  "outdoor": {"temperature_c": 30, "humidity_percent": 78},
  "pupil": {"fresh_air_lps": 5},
  "coil": {"rows": 4, "face_area_m2": 0.8, "water_lps": 2},
  "rooms": [
    {"name": "2A", "pupils": 34, "max_airflow_lps": 600, "heat_w": 2400, "walls_w_per_k": 150},
    {"name": "Lab", "pupils": 30, "max_airflow_lps": 500, "heat_w": 200, "leak_lps": 60,
     "extra_fresh_air_lps": 25, "max_reheat_w": 0},
    {"name": "Music", "pupils": 24, "max_airflow_lps": 400, "heat_w": 300, "leak_lps": 30}
  ],
  "periods": [
    {"name": "Early", "hours": 1,
     "rooms": [{"name": " LAB ", "pupils": 0, "shut": true},
               {"name": "2a", "pupils": 0, "shut": true}]},
    {"name": "Lessons", "hours": 4.5},
    {"name": "Science club", "hours": 1.5,
     "rooms": [{"name": "2A", "pupils": 0, "shut": true}, {"name": "Music", "shut": false}]}
  ]
}
