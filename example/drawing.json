{
  "part": "Pump housing",
  "features": {
    "A": {"shape": "plane", "flatness": 0.02, "datum": {"facing": "-z"}},
    "B": {"shape": "plane", "datum": {"facing": "-y"}},
    "C": {"shape": "plane", "datum": {"facing": "-x"}},
    "bore": {
      "shape": "cylinder",
      "diameter": {"min": 40, "max": 40.025},
      "cylindricity": 0.015,
      "position": {"tolerance": 0.05, "datums": ["A", "B", "C"], "from": [60, 40, 0], "to": [60, 40, 30]}
    },
    "seal": {"shape": "circle", "square_to": "bore", "roundness": 0.01},
    "dowel": {
      "shape": "circle",
      "square_to": "A",
      "diameter": {"min": 8, "max": 8.015},
      "position": {
        "tolerance": 0.1, "material": "maximum",
        "datums": ["A", "B", "C"], "from": [15, 15, 0], "to": [15, 15, 12]
      }
    }
  }
}
