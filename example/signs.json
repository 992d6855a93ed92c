{
  "threshold": 10,
  "max_change": 12,
  "colors": [
    { "name": "Fire exit", "color": "#1e8449", "locked": true },
    { "name": "Museum red", "color": "#c0392b", "locked": true },
    { "name": "Oceans", "color": "#2e86c1" },
    { "name": "Space", "color": "#7d5bbe" }
  ],
  "tell_apart": [["Fire exit", "Museum red", "Oceans", "Space"]],
  "vision": [
    { "name": "typical vision", "matrix": [[1, 0, 0], [0, 1, 0], [0, 0, 1]] },
    {
      "name": "deuteranopia",
      "matrix": [
        [0.367322, 0.860646, -0.227968],
        [0.280085, 0.672501, 0.047413],
        [-0.011820, 0.042940, 0.968881]
      ]
    }
  ]
}
