"""The permit office's old module. It's plain Python, and knows nothing of the command that calls it."""
import heapq
from datetime import date


class StreetMap:
    """Two-way streets, and the neighborhoods that use them to reach the hospital.

    `streets` maps each street to (junction, junction, meters), and `neighborhoods` lists the
    junction at which each neighborhood lies.
    """

    def __init__(self, streets, hospital, neighborhoods):
        self.hospital = hospital
        self.neighborhoods = list(neighborhoods)
        self.exits = {hospital: []}
        for street, (one_end, other_end, meters) in streets.items():
            self.exits.setdefault(one_end, []).append((street, other_end, meters))
            self.exits.setdefault(other_end, []).append((street, one_end, meters))
        self.usual_distances = self._distances(set())

    def detours(self, closed_streets):
        """Each neighborhood's extra meters to the hospital, or None for one that's cut off."""
        distances = self._distances(set(closed_streets))
        return [
            distances[junction] - self.usual_distances[junction] if junction in distances else None
            for junction in self.neighborhoods
        ]

    def _distances(self, closed_streets):
        """The shortest distance to the hospital from each junction that can reach it."""
        distances = {self.hospital: 0}
        queue = [(0, self.hospital)]
        while queue:
            distance, junction = heapq.heappop(queue)
            if distance > distances[junction]:
                continue
            for street, neighbor, meters in self.exits[junction]:
                total = distance + meters
                if street not in closed_streets and (neighbor not in distances or total < distances[neighbor]):
                    distances[neighbor] = total
                    heapq.heappush(queue, (total, neighbor))
        return distances


def grant_in_order(street_map, issued, requests):
    """Gives each request its first free week, and returns each start date, or None for a refusal.

    `issued` lists (street, first date, last date), and `requests` lists (street, days, earliest
    date, latest date) in application order. A week is free if no other permit holds the street in
    it. Each closure's detours are judged alone, whatever else is closed that week.
    """
    held = {}
    for street, first, last in issued:
        held.setdefault(street, []).append(_whole_weeks(first.toordinal(), last.toordinal()))

    starts = []
    for street, days, earliest, latest in requests:
        weeks = held.setdefault(street, [])
        start = _first_free_day(weeks, days, earliest.toordinal())
        if start + days - 1 > latest.toordinal() or None in street_map.detours([street]):
            starts.append(None)
        else:
            weeks.append(_whole_weeks(start, start + days - 1))
            starts.append(date.fromordinal(start))
    return starts


def _first_free_day(held_weeks, days, start):
    for monday, sunday in sorted(held_weeks):
        if start <= sunday and start + days - 1 >= monday:
            start = sunday + 1
    return start


def _whole_weeks(first, last):
    """The Monday of the first day's week and the Sunday of the last's. Ordinal 1 is a Monday."""
    return first - (first - 1) % 7, last + -last % 7
