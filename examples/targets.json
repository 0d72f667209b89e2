{
  "night_minutes": 480,
  "instruments": [{"name": "cu", "wavelength": 1.5406}],
  "samples": [
    {"name": "talc", "clarity": 10,
     "targets": [
       {"name": "tremolite", "spacing": 2.705, "limit": 20},
       {"name": "quartz", "spacing": 3.343, "limit": 20},
       {"name": "amphibole", "spacing": 3.13, "limit": 20}],
     "powder": {"background": 150, "lines": [
       {"spacing": 4.66, "height": 3000}, {"spacing": 3.116, "height": 7000},
       {"spacing": 2.705, "height": 40}]}}
  ]
}
