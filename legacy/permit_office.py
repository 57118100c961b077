"""The permit office's old module. It's plain Python, and knows nothing of the command that calls it."""
import heapq


class StreetMap:
    """Two-way streets, and the neighborhoods that use them to reach the hospital.

    `streets` maps each street to (junction, junction, meters), and `neighborhoods` lists the
    junction at which each neighborhood lies.
    """

    def __init__(self, streets, hospital, neighborhoods):
        self.hospital = hospital
        self.neighborhoods = list(neighborhoods)
        self.exits = {hospital: []}
        for street, (one_end, other_end, meters) in streets.items():
            self.exits.setdefault(one_end, []).append((street, other_end, meters))
            self.exits.setdefault(other_end, []).append((street, one_end, meters))
        self.usual_distances = self._distances(set())

    def detours(self, closed_streets):
        """Each neighborhood's extra meters to the hospital, or None for one that's cut off."""
        distances = self._distances(set(closed_streets))
        return [
            distances[junction] - self.usual_distances[junction] if junction in distances else None
            for junction in self.neighborhoods
        ]

    def _distances(self, closed_streets):
        """The shortest distance to the hospital from each junction that can reach it."""
        distances = {self.hospital: 0}
        queue = [(0, self.hospital)]
        while queue:
            distance, junction = heapq.heappop(queue)
            if distance > distances[junction]:
                continue
            for street, neighbor, meters in self.exits[junction]:
                total = distance + meters
                if street not in closed_streets and (neighbor not in distances or total < distances[neighbor]):
                    distances[neighbor] = total
                    heapq.heappush(queue, (total, neighbor))
        return distances
