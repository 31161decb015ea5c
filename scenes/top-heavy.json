{
  "name": "Radio Folly",
  "hull": {
    "outline": "M 0 0 V 2.5 A 4 3 0 0 0 8 2.5 V 0 Z",
    "beam": 8,
    "length": 36,
    "tonnes": 420,
    "rail_holds": 4
  },
  "masts": [{ "height": 42, "tonnes": 48 }],
  "weights": [{ "name": "ballast", "tonnes": 410, "y": 1.2, "width": 4, "height": 1 }],
  "crates": [
    { "name": "transmitter", "tonnes": 24, "x": -1.0, "size": 1.6, "slips_at": 7 },
    { "name": "generator", "tonnes": 16, "x": 1.2, "size": 1.4, "slips_at": 9 },
    { "name": "records", "tonnes": 0.8, "x": 2.9, "size": 1.2, "lashed": true }
  ],
  "swell": { "height": 12, "period": 8, "chop": 0.6, "from": "right", "seed": 3 },
  "seconds": 50
}
