{
  "night_minutes": 480,
  "instruments": [
    {"name": "cu-new", "wavelength": 1.5406, "brightness": 250, "holders": ["flat", "capillary"]},
    {"name": "cu-old", "wavelength": 1.5406, "change_seconds": 240, "aborts_per_hour": 2},
    {"name": "cobalt", "wavelength": 1.789, "brightness": 60, "aborts_per_hour": 0.5}
  ],
  "samples": [
    {"name": "quartz", "clarity": 20, "powder": {"background": 80, "lines": [
      {"spacing": 4.255, "height": 1600}, {"spacing": 3.343, "height": 9000},
      {"spacing": 2.457, "height": 700}, {"spacing": 2.281, "height": 650},
      {"spacing": 2.127, "height": 450}, {"spacing": 1.818, "height": 1100}]}},
    {"name": "talc-with-tremolite", "clarity": 50, "powder": {"background": 150, "lines": [
      {"spacing": 4.66, "height": 3000}, {"spacing": 3.116, "height": 7000},
      {"spacing": 2.476, "height": 900}, {"spacing": 8.38, "height": 220},
      {"spacing": 2.705, "height": 170}]}},
    {"name": "rust", "clarity": 60, "wavelength": 1.789, "powder": {"background": 200, "lines": [
      {"spacing": 3.684, "height": 450}, {"spacing": 2.7, "height": 1500},
      {"spacing": 2.519, "height": 1050}, {"spacing": 2.207, "height": 300},
      {"spacing": 1.841, "height": 600}]}},
    {"name": "kidney-stone", "clarity": 40, "holder": "capillary", "jam_percent": 30,
     "powder": {"background": 60, "lines": [
      {"spacing": 5.93, "height": 400}, {"spacing": 3.65, "height": 280},
      {"spacing": 2.966, "height": 180}, {"spacing": 2.347, "height": 120}]}},
    {"name": "meteorite-dust", "clarity": 400, "powder": {"background": 300, "lines": [
      {"spacing": 2.765, "height": 330}, {"spacing": 2.458, "height": 380},
      {"spacing": 2.028, "height": 260}]}},
    {"name": "bottle-glass", "clarity": 10, "powder": {"background": 400}},
    {"name": "cracked-holder", "clarity": 10, "jam_percent": 100, "powder": {"background": 80, "lines": [
      {"spacing": 3.035, "height": 5000}]}}
  ]
}
