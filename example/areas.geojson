{"type": "FeatureCollection", "features": [
{"type": "Feature", "properties": {"name": "North Plain"}, "geometry": {"type": "Polygon", "coordinates": [[[180800, 9789700], [184000, 9790000], [184400, 9788100], [182800, 9787500], [180200, 9788000], [180800, 9789700]]]}},
{"type": "Feature", "properties": {"name": "East Hills"}, "geometry": {"type": "Polygon", "coordinates": [[[184000, 9790000], [186600, 9789600], [187600, 9787600], [185600, 9787100], [184400, 9788100], [184000, 9790000]]]}},
{"type": "Feature", "properties": {"name": "Dry Wells"}, "geometry": {"type": "Polygon", "coordinates": [[[180200, 9788000], [182800, 9787500], [183600, 9784600], [181200, 9784700], [180000, 9786000], [180200, 9788000]], [[180900, 9786900], [182000, 9787100], [182400, 9786000], [181300, 9785600], [180900, 9786900]]]}},
{"type": "Feature", "properties": {"name": "Calf Pasture"}, "geometry": {"type": "Polygon", "coordinates": [[[180900, 9786900], [182000, 9787100], [182400, 9786000], [181300, 9785600], [180900, 9786900]]]}},
{"type": "Feature", "properties": {"name": "River Flats"}, "geometry": {"type": "Polygon", "coordinates": [[[182800, 9787500], [184400, 9788100], [185600, 9787100], [187600, 9787600], [186800, 9785100], [183600, 9784600], [182800, 9787500]]]}}
]}
