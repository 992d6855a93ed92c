{
  "threshold": 10,
  "max_change": 12,
  "colors": [
    { "name": "Floor", "color": "#f4efe6", "locked": true },
    { "name": "Fire exit", "color": "#1e8449", "locked": true },
    { "name": "Museum red", "color": "#c0392b", "locked": true },
    { "name": "Dinosaurs", "color": "#d98324" },
    { "name": "Rainforest", "color": "#6aa84f" },
    { "name": "Oceans", "color": "#2e86c1" },
    { "name": "Space", "color": "#7d5bbe" },
    { "name": "Ancient Egypt", "color": "#e8c547" }
  ],
  "tell_apart": [
    ["Floor", "Museum red", "Dinosaurs", "Rainforest", "Oceans", "Space", "Ancient Egypt"],
    ["Floor", "Museum red", "Fire exit"]
  ],
  "vision": [
    { "name": "typical vision", "matrix": [[1, 0, 0], [0, 1, 0], [0, 0, 1]] },
    {
      "name": "protanopia",
      "matrix": [
        [0.152286, 1.052583, -0.204868],
        [0.114503, 0.786281, 0.099216],
        [-0.003882, -0.048116, 1.051998]
      ]
    },
    {
      "name": "deuteranopia",
      "matrix": [
        [0.367322, 0.860646, -0.227968],
        [0.280085, 0.672501, 0.047413],
        [-0.011820, 0.042940, 0.968881]
      ]
    },
    {
      "name": "tritanopia",
      "matrix": [
        [1.255528, -0.076749, -0.178779],
        [-0.078411, 0.930809, 0.147602],
        [0.004733, 0.691367, 0.303900]
      ]
    }
  ],
  "lighting": [
    { "name": "daylight", "matrix": [[1, 0, 0], [0, 1, 0], [0, 0, 1]] },
    { "name": "dim warm light", "matrix": [[0.7, 0, 0], [0, 0.6, 0], [0, 0, 0.42]] }
  ]
}
