// Models that the tests share.
import json
import ./model { Design, Model }

const kettle_bytes: [u8] = embed "../models/fog-kettle.json"

pub fn kettle_json() -> Text { kettle_bytes.utf8_lossy() }

pub fn kettle() -> Model { Model(json.decode<Design>(kettle_bytes)) }
