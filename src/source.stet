// What's known of one of the two servers, apart from its address.
import ./mercator { Zoom }
import ./sheet { Schema }

// What a server sends. Warnings and outlines.geojson use these names.
pub type Role = parcel | restriction

pub data Source {
  role: Role,
  zoom: Zoom,
  schema: Schema,
  edition_header: Text,
  is_sparse: Bool = false,  // It keeps no empty tiles, and answers 404 for them.
}
