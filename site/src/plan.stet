// The farm that's open, and its ratings.
import storage
import ./sample { sample_farm }
import ./survey { rate_cages }

live saved = storage.slot("farm", sample_farm)

pub live farm = @saved.value
pub live verdicts = rate_cages(@farm)
