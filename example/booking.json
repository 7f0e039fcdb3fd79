{
  "currency": "USD",
  "flights": [
    { "from": "ORD", "to": "JFK", "departs": "2027-03-01T13:00:00-06:00", "arrives": "2027-03-01T16:10:00-05:00" },
    { "from": "JFK", "to": "LHR", "departs": "2027-03-01T19:00:00-05:00", "arrives": "2027-03-02T07:00:00Z" },
    { "from": "LHR", "to": "ORD", "departs": "2027-03-09T11:30:00Z", "arrives": "2027-03-09T14:15:00-06:00" }
  ],
  "passengers": [
    { "name": "Ann", "born": "1990-05-17", "fares": [12900, 41000, 48500] },
    { "name": "Kit", "born": "2018-09-30", "fares": [9675, 30750, 36375] }
  ]
}
