{
  "dryer": "Sample dryer (made-up curves)",
  "max_gap_seconds": 30,
  "warning_margin": 1,
  "products": [
    {
      "name": "Skim milk",
      "powder_moisture": 4,
      "curve": [
        { "temperature": 60, "humidity": 30 },
        { "temperature": 70, "humidity": 22 },
        { "temperature": 80, "humidity": 15 },
        { "temperature": 95, "humidity": 7.5 }
      ]
    },
    {
      "name": "Whole milk",
      "powder_moisture": 3,
      "curve": [
        { "temperature": 60, "humidity": 33 },
        { "temperature": 72, "humidity": 23 },
        { "temperature": 84, "humidity": 15 },
        { "temperature": 92, "humidity": 11 }
      ]
    },
    {
      "name": "Infant formula",
      "powder_moisture": 2.5,
      "curve": [
        { "temperature": 65, "humidity": 22 },
        { "temperature": 75, "humidity": 15 },
        { "temperature": 90, "humidity": 8 }
      ]
    }
  ]
}
