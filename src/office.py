"""The Python side of office.stet. It only translates between Stet's records and the old module's."""
from datetime import date, timedelta

import permit_office

DAY_ZERO = date(1970, 1, 1)


def date_of(day):
    return DAY_ZERO + timedelta(days=day)


class StreetMap:
    def __init__(self, old_map):
        self.old_map = old_map

    @staticmethod
    def load(town):
        streets = {
            position: (street.from_, street.to, street.meters) for position, street in enumerate(town.streets)
        }
        junctions = [neighborhood.junction for neighborhood in town.neighborhoods]
        return StreetMap(permit_office.StreetMap(streets, town.hospital, junctions))

    def detours(self, closed_streets):
        return self.old_map.detours(closed_streets)

    def grant(self, issued, requests):
        starts = permit_office.grant_in_order(
            self.old_map,
            [(closure.street, date_of(closure.first), date_of(closure.last)) for closure in issued],
            [(job.street, job.days, date_of(job.earliest), date_of(job.latest)) for job in requests],
        )
        return [None if start is None else (start - DAY_ZERO).days for start in starts]
