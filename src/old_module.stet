// The old Python module, legacy/dilution.py. old_module.py translates to and from its terms.
import glue
import ./job { Job }
import ./plan { Plan }

// What the old checker found when it carried out a plan, a transfer at a time.
pub data Replay { problems: List<Text>, stock_used: Int, tubes_used: Int }

pub port OldModule {
  replay(job: Job, plan: Plan) readonly -> Replay fails glue.LibraryError
}
