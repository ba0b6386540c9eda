"""Writes a survey's folder, for the scripts beside this one."""
import json
from array import array
from pathlib import Path


class SurveyFolder:
    def __init__(self, name, rows, columns, first_centre, cell_size):
        """`first_centre` is the east and north of the grid's north-west cell, in metres."""
        self.path, self.cell_count = Path(name), rows * columns
        self.header = (
            f"BYTEORDER I\nNBITS 16\nNROWS {rows}\nNCOLS {columns}\n"
            f"ULXMAP {first_centre[0]}\nULYMAP {first_centre[1]}\nXDIM {cell_size}\nYDIM {cell_size}\n"
        )
        (self.path / "scenes").mkdir(parents=True, exist_ok=True)

    def write_scene(self, day, red, infrared, times=1):
        """Writes each band's values so many times over. Any cells after them have no data."""
        for band, values in [("red", red), ("infrared", infrared)]:
            (self.path / f"scenes/{day}-{band}.hdr").write_text(self.header)
            packed = array("H", values)
            with open(self.path / f"scenes/{day}-{band}.bil", "wb") as file:
                for _ in range(times):
                    file.write(packed)
                file.truncate(2 * self.cell_count)

    def write_areas(self, rings):
        """`rings` has each area's corners, by its name."""
        features = [
            {"properties": {"name": name}, "geometry": {"type": "Polygon", "coordinates": [ring]}}
            for name, ring in rings.items()
        ]
        (self.path / "areas.geojson").write_text(json.dumps({"features": features}))

    def write_reserves(self, rows):
        self._write_sheet("reserves.csv", [("area", "from", "to"), *rows])

    def write_measurements(self, rows):
        self._write_sheet("grass.csv", [("date", "east", "north", "kg_per_ha"), *rows])

    def _write_sheet(self, name, rows):
        (self.path / name).write_text("".join(",".join(map(str, row)) + "\n" for row in rows))


def grass(level):
    """Returns the red and the infrared of a cell whose NDVI is `level` eighths."""
    return 2000 - 250 * level, 2000 + 250 * level
