// The street map. Junctions and streets are known by their positions, which count from 0.

pub type Meters = u32 where it >= 1

// A street runs both ways between its two junctions.
pub data Street { name: Text, from: Size, to: Size, meters: Meters }
pub data Neighborhood { name: Text, junction: Size }

pub data Town {
  junction_count: Size,
  hospital: Size,
  streets: List<Street>,
  neighborhoods: List<Neighborhood>,
}
  where hospital < junction_count,
    streets.all(street => street.from < junction_count and street.to < junction_count),
    neighborhoods.all(neighborhood => neighborhood.junction < junction_count)

pub fn Town.neighborhood_names(self, positions: [Size]) -> Text {
  positions.map(position => @neighborhoods[position].name).join(", ")
}
