{
  "outdoor": {"temperature_c": 34, "humidity_percent": 35},
  "pupil": {"fresh_air_lps": 7.5, "heat_w": 70, "moisture_g_per_h": 50},
  "comfort": {"min_c": 22, "max_c": 25.5, "min_humidity_percent": 35, "max_humidity_percent": 60},
  "coil": {"rows": 8, "face_area_m2": 0.8, "water_lps": 1.2, "water_c": 7.5, "fin_w_per_k_m2": 1100},
  "plant": {"chiller_cop": 4.2, "fan_w_per_lps": 1.6, "hours_per_day": 6.5},
  "rooms": [
    {"name": "华文 1A", "pupils": 32, "max_airflow_lps": 800, "heat_w": 4200, "walls_w_per_k": 120},
    {"name": "Lab", "pupils": 20, "max_airflow_lps": 600, "heat_w": 300, "extra_fresh_air_lps": 45.5, "max_reheat_w": 2000}
  ]
}
