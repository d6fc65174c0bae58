{
  "bands": [
    {
      "name": "yellow",
      "owned": 2,
      "curve": [
        { "length_cm": 35, "pull_kg": 0 },
        { "length_cm": 50, "pull_kg": 1.5 },
        { "length_cm": 80, "pull_kg": 3 },
        { "length_cm": 130, "pull_kg": 5 }
      ]
    },
    {
      "name": "red",
      "owned": 1,
      "curve": [
        { "length_cm": 35, "pull_kg": 0 },
        { "length_cm": 50, "pull_kg": 6 },
        { "length_cm": 80, "pull_kg": 12 },
        { "length_cm": 130, "pull_kg": 19 }
      ]
    },
    {
      "name": "purple",
      "owned": 1,
      "curve": [
        { "length_cm": 35, "pull_kg": 0 },
        { "length_cm": 50, "pull_kg": 14 },
        { "length_cm": 80, "pull_kg": 27 },
        { "length_cm": 110, "pull_kg": 37 }
      ]
    }
  ]
}
