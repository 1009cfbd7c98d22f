// All that the advice for a firing depends on, apart from its log.
import json { Json }
import ./glaze { Glaze }
import ./kiln { Kiln }
import ./ware { Load }

pub data Setup { load: Load, glaze: Glaze, kiln: Kiln }
pub Setup is Json
