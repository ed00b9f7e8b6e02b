{
  "plants": [
    {"id": 1, "name": "Ple. teres", "origin": {"species": "Papilionanthe teres"}, "season": "Mar-Jun"},
    {"id": 2, "name": "Ple. hookeriana", "origin": {"species": "Papilionanthe hookeriana"}, "season": "Dec-Apr"},
    {"id": 3, "name": "Ple. Miss Joaquim", "origin": {"bred": {"seed": 1, "pollen": 2}}, "season": "all year"},
    {"id": 4, "name": "V. insignis", "origin": {"species": "Vanda insignis"}, "is_growing": false},
    {"id": 5, "name": "Pda. Josephine van Brero", "origin": {"bred": {"seed": 4, "pollen": 1}}, "is_growing": false},
    {"id": 6, "name": "V. dearei", "origin": {"species": "Vanda dearei"}, "season": "Jul-Sep"},
    {"id": 7, "name": "Pda. Tan Chay Yan", "origin": {"bred": {"seed": 6, "pollen": 5}}, "season": "Jan-Feb, Jul-Aug"},
    {"id": 8, "name": "V. sanderiana", "origin": {"species": "Vanda sanderiana"}, "season": "Sep-Oct"},
    {"id": 9, "name": "Mandai Pink", "origin": {"bred": {"seed": 3}}, "season": "May, Nov-Jan"}
  ],
  "packets": [
    {"donor": 6, "collected": "2026-08-15", "keeping_days": 120},
    {"donor": 8, "collected": "2026-10-10", "keeping_days": 180}
  ],
  "pods": [
    {"number": 1, "seed_parent": 7, "pollen_parent": 3, "pollinated": "2026-07-12", "first_check": "2026-07-26", "ripe": "2026-11-09", "status": "failed"},
    {"number": 2, "seed_parent": 3, "pollen_parent": 6, "pollinated": "2026-08-02", "first_check": "2026-08-16", "ripe": "2026-11-30", "status": "gave_seed"},
    {"number": 3, "seed_parent": 6, "pollen_parent": 8, "pollinated": "2026-09-06", "first_check": "2026-09-20", "ripe": "2027-01-04", "status": "swelling"},
    {"number": 4, "seed_parent": 2, "pollen_parent": 9, "pollinated": "2027-01-02", "first_check": "2027-01-16", "ripe": "2027-05-02", "status": "pollinated"}
  ]
}
