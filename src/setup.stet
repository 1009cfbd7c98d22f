// All that the advice for a firing depends on, apart from its log.
import json { Json }
import ./glaze { Glaze }
import ./kiln { Kiln }
import ./ware { Load }
import ./dial
import ./dial/soak

pub data Setup { load: Load, glaze: Glaze, kiln: Kiln }
pub Setup is Json

// Why a load can't be fired with this glaze in this kiln.
pub type Mismatch = peak_too_hot | no_room_to_soak | dial_too_coarse

pub fn Setup.mismatch(self) -> Mismatch? {
  if @glaze.peak >= ware.max_temperature(@load) { return :peak_too_hot }
  if soak.has_no_room(self) { return :no_room_to_soak }
  if @kiln.rate_per_step > ware.safe_rate(@load, 0, max(dial.ceiling(self), 1)) {
    return :dial_too_coarse
  }

  none
}
