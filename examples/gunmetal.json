{
  "unit": "kg",
  "alloy_wanted": 80,
  "crucible_capacity": 90,
  "scale_step": 0.05,
  "elements": [
    {"name": "Cu", "min_percent": 84, "max_percent": 86, "loss_fraction": 0.005},
    {"name": "Sn", "min_percent": 4, "max_percent": 6, "loss_fraction": 0.01},
    {"name": "Pb", "min_percent": 4, "max_percent": 6, "loss_fraction": 0.02},
    {"name": "Zn", "min_percent": 4, "max_percent": 6, "loss_fraction": 0.12},
    {"name": "Fe", "min_percent": 0, "max_percent": 0.3, "loss_fraction": 0}
  ],
  "stock": [
    {"name": "copper", "supply": {"ingots": {"count": 6, "weight_each": 11.4}},
     "composition": {"Cu": 100}},
    {"name": "tin", "supply": {"ingots": {"count": 5, "weight_each": 1}},
     "composition": {"Sn": 99.9, "Pb": 0.1}},
    {"name": "lead", "supply": {"ingots": {"count": 4, "weight_each": 2.5}},
     "composition": {"Pb": 100}},
    {"name": "returns", "supply": {"scrap": {"weight": 28.3}},
     "composition": {"Cu": 85.2, "Sn": 5, "Pb": 4.9, "Zn": 4.7, "Fe": 0.2}},
    {"name": "brass turnings", "supply": {"scrap": {"weight": 15}},
     "composition": {"Cu": 61, "Pb": 3, "Zn": 35.4, "Fe": 0.6}}
  ]
}
