{
  "hospital": "Hospital Gate",
  "weekly_detour_limit": 6000,
  "streets": [
    {"name": "Hospital Road", "from": "Hospital Gate", "to": "Market", "meters": 300},
    {"name": "Park Avenue", "from": "Hospital Gate", "to": "Park", "meters": 500},
    {"name": "High Street", "from": "Market", "to": "Park", "meters": 400},
    {"name": "Mill Bridge", "from": "Market", "to": "Mill", "meters": 200},
    {"name": "North Bridge", "from": "Park", "to": "Ferry", "meters": 300},
    {"name": "River Walk", "from": "Mill", "to": "Ferry", "meters": 500},
    {"name": "Hill Road", "from": "Market", "to": "Summit", "meters": 600},
    {"name": "Quarry Lane", "from": "Park", "to": "Summit", "meters": 900},
    {"name": "Orchard Close", "from": "Summit", "to": "Orchard", "meters": 150}
  ],
  "neighborhoods": [
    {"name": "Riverside", "junction": "Mill"},
    {"name": "Old Town", "junction": "Market"},
    {"name": "Orchards", "junction": "Orchard"}
  ],
  "issued": [
    {"id": "P-7", "street": "Hill Road", "first_day": "2027-03-08", "last_day": "2027-03-12"}
  ],
  "requests": [
    {"id": "deck", "street": "Mill Bridge", "days": 5, "earliest": "2027-03-01", "latest": "2027-03-28"},
    {"id": "railings", "street": "North Bridge", "days": 4, "earliest": "2027-03-01", "latest": "2027-03-07"},
    {"id": "gas", "street": "Mill Bridge", "days": 3, "earliest": "2027-03-15", "latest": "2027-03-21"},
    {"id": "fiber", "street": "Hill Road", "days": 3, "earliest": "2027-03-08", "latest": "2027-03-14"},
    {"id": "drains", "street": "Quarry Lane", "days": 4, "earliest": "2027-03-08", "latest": "2027-03-13"},
    {"id": "paving", "street": "Orchard Close", "days": 2, "earliest": "2027-03-01", "latest": "2027-03-28"}
  ]
}
