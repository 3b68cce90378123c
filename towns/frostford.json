{
  "title": "Frostford",
  "random_breaks": 3,
  "sources": [
    {"name": "North", "at": {"x": 0, "y": 4}, "capacity_kw": 3000},
    {"name": "South", "at": {"x": 25, "y": 17}, "capacity_kw": 2000}
  ],
  "sections": [
    {"name": "Mill Street", "at": {"x": 4, "y": 4}, "customers": 320, "demand_kw": 640, "capacity_kw": 2600},
    {"name": "Market Square", "at": {"x": 8, "y": 4}, "customers": 210, "demand_kw": 520, "capacity_kw": 1900},
    {"name": "School Hill", "at": {"x": 8, "y": 9}, "customers": 60, "demand_kw": 180, "capacity_kw": 400},
    {"name": "Quarry Road", "at": {"x": 8, "y": 13}, "customers": 12, "demand_kw": 30, "capacity_kw": 200},
    {"name": "Church Lane", "at": {"x": 12, "y": 4}, "customers": 140, "demand_kw": 280, "capacity_kw": 1200},
    {"name": "Hospital", "at": {"x": 16, "y": 4}, "customers": 40, "demand_kw": 400, "capacity_kw": 1200},
    {"name": "Orchard Way", "at": {"x": 12, "y": 0}, "customers": 25, "demand_kw": 50, "capacity_kw": 200},
    {"name": "Ferry Dock", "at": {"x": 22, "y": 14}, "customers": 260, "demand_kw": 520, "capacity_kw": 1900},
    {"name": "Cannery Row", "at": {"x": 19, "y": 10}, "customers": 180, "demand_kw": 360, "capacity_kw": 1400},
    {"name": "Birch Heights", "at": {"x": 14, "y": 13}, "customers": 90, "demand_kw": 180, "capacity_kw": 500},
    {"name": "Lighthouse", "at": {"x": 25, "y": 8}, "customers": 8, "demand_kw": 20, "capacity_kw": 100},
    {"name": "Sugar Camp", "at": {"x": 12, "y": 17}, "customers": 15, "demand_kw": 30, "capacity_kw": 100}
  ],
  "switches": [
    {"name": "N1", "from": "North", "to": "Mill Street"},
    {"name": "N2", "from": "Mill Street", "to": "Market Square"},
    {"name": "N3", "from": "Market Square", "to": "Church Lane"},
    {"name": "N4", "from": "Church Lane", "to": "Hospital"},
    {"name": "N5", "from": "Market Square", "to": "School Hill", "kind": "fuse"},
    {"name": "N6", "from": "School Hill", "to": "Quarry Road"},
    {"name": "N7", "from": "Church Lane", "to": "Orchard Way", "kind": "fuse"},
    {"name": "S1", "from": "South", "to": "Ferry Dock"},
    {"name": "S2", "from": "Ferry Dock", "to": "Cannery Row"},
    {"name": "S3", "from": "Cannery Row", "to": "Birch Heights", "kind": "fuse"},
    {"name": "S4", "from": "Birch Heights", "to": "Sugar Camp"},
    {"name": "S5", "from": "Cannery Row", "to": "Lighthouse"},
    {"name": "T1", "from": "Hospital", "to": "Cannery Row", "kind": "spare"},
    {"name": "T2", "from": "Quarry Road", "to": "Birch Heights", "kind": "spare"}
  ],
  "crews": [
    {"name": "Red", "at": {"x": 2, "y": 4}},
    {"name": "Blue", "at": {"x": 22, "y": 15}}
  ]
}
