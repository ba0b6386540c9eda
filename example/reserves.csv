area,from,to
River Flats,2026-11-01,2027-06-30
Calf Pasture,2026-01-01,
Dry Wells,2027-02-01,2027-04-30
