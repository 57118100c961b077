"""The Python side of office.stet. It only translates between Stet's records and the old module's."""
import permit_office


class StreetMap:
    def __init__(self, old_map):
        self.old_map = old_map

    @staticmethod
    def load(town):
        streets = {
            position: (street.from_, street.to, street.meters) for position, street in enumerate(town.streets)
        }
        junctions = [neighborhood.junction for neighborhood in town.neighborhoods]
        return StreetMap(permit_office.StreetMap(streets, town.hospital, junctions))

    def detours(self, closed_streets):
        return self.old_map.detours(closed_streets)
