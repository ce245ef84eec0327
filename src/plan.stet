// A plan as a builder proposes it. It may break any rule until safety.stet has checked it.
import ./job { Pipette, PositiveVolume, fill_error }

// `volume` is moved `times` times, with the job's pipette at this index.
pub data Transfer { pipette: Size, volume: PositiveVolume, times: PositiveVolume }

pub type Source = stock | intermediate(Size)

// A new tube gets its diluent, then solution from its source, and is mixed before it's drawn from.
pub data Tube { source: Source, diluent: List<Transfer>, solution: List<Transfer> }

// The tubes are made in order, with the intermediates first. `targets` is in the job's order.
pub data Plan { intermediates: List<Tube>, targets: List<Tube> }

pub fn volume_of(transfers: [Transfer]) -> Int {
  transfers.sum(transfer => transfer.volume * transfer.times)
}

pub fn Tube.volume(self) -> Int { volume_of(@diluent) + volume_of(@solution) }

fn drawn_by(tubes: [Tube], source: Source) -> Int {
  tubes.sum(tube => if tube.source == source { volume_of(tube.solution) } else { 0 })
}

pub fn Plan.drawn_from(self, source: Source) -> Int {
  drawn_by(@intermediates, source) + drawn_by(@targets, source)
}

pub fn Plan.tube_count(self) -> Int { @intermediates.size + @targets.size }

// A tube is at its strongest if every fill of solution that leads to it is as large as it can be,
// and every fill of diluent as small. It's at its weakest the other way around.
pub type Extreme = weakest | strongest

// The most that the transfers can be off in all, in picoliters. A missing pipette adds nothing.
pub fn error_in(pipettes: [Pipette], transfers: [Transfer]) -> i128 {
  transfers.sum(transfer => if pipettes.get(transfer.pipette) is some(pipette) {
    i128(fill_error(pipette.fixed_error, pipette.percent_error, transfer.volume)) * transfer.times
  } else {
    0
  })
}
