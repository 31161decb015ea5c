{
  "name": "Radio Meridian",
  "hull": {
    "outline": "M 0 0 H 100 C 101 35 98 56 72 60 L 53 62 V 66 H 47 V 62 L 28 60 C 2 56 -1 35 0 0 Z",
    "beam": 10,
    "length": 48,
    "tonnes": 900
  },
  "masts": [{ "height": 36, "tonnes": 22 }],
  "weights": [
    { "name": "ballast", "tonnes": 520, "y": 1.5, "width": 5.5, "height": 1.1 },
    { "name": "diesel", "tonnes": 70, "x": -2.2, "y": 3.6, "width": 3.2, "height": 1.5 },
    { "name": "transmitter", "tonnes": 60, "x": 2.2, "y": 3.6, "width": 3.6, "height": 1.5 },
    { "name": "studio", "tonnes": 28, "y": 8.15, "width": 4.6, "height": 3.1 }
  ],
  "crates": [
    { "name": "generator", "tonnes": 6, "x": -3.9, "size": 1.4, "lashed": true },
    { "name": "spare valves", "tonnes": 2.5, "x": -2.1, "size": 1.2, "slips_at": 22 },
    { "name": "records", "tonnes": 0.9, "x": 0.2, "size": 1.3, "slips_at": 14 },
    { "name": "tea", "tonnes": 0.3, "x": 2.4, "size": 1, "slips_at": 10 }
  ],
  "swell": { "height": 1, "period": 9, "chop": 0.5, "from": "left", "seed": 1964 },
  "seconds": 55,
  "cues": [
    { "at": 5, "swell": 5, "over": 20 },
    { "at": 30, "crest": 7.5 },
    { "at": 31, "lashing": "generator" },
    { "at": 33, "mast": 1, "falls": "left" }
  ]
}
