// The register that's saved in this browser, and what's derived from it.
import json { Json }
import storage
import ./example { example_register }
import ./rules/groups { groups_in }
import ./rules/register { Register }

pub const storage_key = "pottery-register"

pub data Contents is Json { register: Register, is_example: Bool = false }

// The area :unsent is the one that outlasts a crash of the browser.
live saved = storage.slot(
  storage_key,
  Contents { register: example_register(), is_example: true },
  area: :unsent,
)

pub live register = @saved.value.register
pub live groups = groups_in(@register)
