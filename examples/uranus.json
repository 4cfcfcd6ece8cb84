{
  "capacity_kg": 5200,
  "stages": [
    {"name": "Orbiter", "tank_percent": 8, "tank_growth_percent": 15},
    {"name": "Probe", "tank_percent": 0, "tank_growth_percent": 0},
    {"name": "Kick stage", "tank_percent": 9, "tank_growth_percent": 5}
  ],
  "parts": [
    {"name": "Structure", "stage": 0, "basic_kg": 310, "growth_percent": 15},
    {"name": "Power", "stage": 0, "basic_kg": 175, "growth_percent": 10},
    {"name": "Avionics", "stage": 0, "basic_kg": 92.5, "growth_percent": 12},
    {"name": "High-gain antenna", "stage": 0, "basic_kg": 58, "growth_percent": 5},
    {"name": "Engine and plumbing", "stage": 0, "basic_kg": 84, "growth_percent": 8},
    {"name": "Camera", "stage": 0, "basic_kg": 31.2, "growth_percent": 25},
    {"name": "Magnetometer", "stage": 0, "basic_kg": 6.4, "growth_percent": 30},
    {"name": "Descent module", "stage": 1, "basic_kg": 121, "growth_percent": 20},
    {"name": "Heat shield", "stage": 1, "basic_kg": 147, "growth_percent": 25},
    {"name": "Motor and adapter", "stage": 2, "basic_kg": 135, "growth_percent": 5}
  ],
  "events": [
    {"name": "Earth departure", "stage": 2, "action": {"burn": {"delta_v_m_s": 1450, "isp_s": 292}}},
    {"name": "Drop kick stage", "stage": 2, "action": "separation"},
    {"name": "Deep-space burn", "stage": 0, "action": {"burn": {"delta_v_m_s": 420, "isp_s": 321}}},
    {"name": "Release probe", "stage": 1, "action": "separation"},
    {"name": "Orbit insertion", "stage": 0, "action": {"burn": {"delta_v_m_s": 1080, "isp_s": 321}}},
    {"name": "Moon tour", "stage": 0, "action": {"burn": {"delta_v_m_s": 260, "isp_s": 225}}}
  ]
}
