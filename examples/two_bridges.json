{
  "hospital": "Market",
  "weekly_detour_limit": 3000,
  "streets": [
    {"name": "Mill Bridge", "from": "Market", "to": "Mill", "meters": 200},
    {"name": "North Bridge", "from": "Market", "to": "Ferry", "meters": 300},
    {"name": "River Walk", "from": "Mill", "to": "Ferry", "meters": 500}
  ],
  "neighborhoods": [{"name": "Riverside", "junction": "Mill"}],
  "issued": [],
  "requests": [
    {"id": "deck", "street": "Mill Bridge", "days": 5, "earliest": "2027-03-01", "latest": "2027-03-14"},
    {"id": "railings", "street": "North Bridge", "days": 4, "earliest": "2027-03-01", "latest": "2027-03-04"},
    {"id": "gas", "street": "Mill Bridge", "days": 2, "earliest": "2027-03-05", "latest": "2027-03-07"}
  ]
}
