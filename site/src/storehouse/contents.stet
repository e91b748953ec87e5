// What the browser stores, and where.
import json { Json }
import ../rules/origins { Origins }
import ../rules/register { Register }
import ../rules/save_trail { SaveTrail }

pub const storage_key = "pottery-register"

pub data Contents is Json {
  register: Register,
  is_example: Bool = false,
  origins: Origins = Origins(),
  saves: SaveTrail = SaveTrail(),
}
