// The steam chest, which is the space between the throttle and the cylinders' valves.
import ./divisor { Divisor }
import ./units { Density, UnsignedDensity, Volume }
import ./water { Ledger }

pub type Chest { pub readonly volume: Volume, per_volume: Divisor }
  claim @per_volume.value == @volume

pub fn Chest.new(volume: Volume) -> Chest { Chest { volume, per_volume: Divisor.new(volume) } }

pub fn Chest.density(self, ledger: Ledger) -> Density {
  claim @volume > 0 and result == ledger.held(:chest) * 1000 / @volume

  Int(UnsignedDensity(@per_volume.divide(ledger.held(:chest) * 1000)))
}
