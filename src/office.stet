// The calls to the office's old Python module, legacy/permit_office.py. office.py answers the port.
import glue
import ./town { Town }

// The old module's copy of the town, which stays in Python between calls.
pub foreign type StreetMap

pub port Office {
  StreetMap.load(town: Town) -> StreetMap fails glue.LibraryError

  // Each neighborhood's extra meters to the hospital, or none for one that's cut off.
  StreetMap.detours(self, closed_streets: [Size]) readonly -> List<u64?> fails glue.LibraryError
}
