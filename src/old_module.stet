// The old Python module, legacy/dilution.py. old_module.py translates to and from its terms.
import glue
import ./job { Job }
import ./plan { Plan }

// What the old checker found when it carried out a plan, a transfer at a time. Tests compare its
// counts with the plan's own, which are the ones shown.
pub data Replay { problems: List<Text>, stock_used: Int, tubes_used: Int }

pub data NoChain { target: Text }

pub port OldModule {
  // Makes a separate chain of dilutions for each target, whether or not the stock is enough.
  build_chains(job: Job) readonly -> Plan fails NoChain | glue.LibraryError

  replay(job: Job, plan: Plan) readonly -> Replay fails glue.LibraryError
}
