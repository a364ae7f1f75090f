// A stand-in for the old module, for what the real one can't be made to do in a test.
import glue
import grants
import sim
import ./old_module { Mating, OldModule, Record }

// It loads `records` from any folder, and answers the matings with `figures` in turn. If those run
// out it bogs down, as the real one does on a deep pedigree.
pub shared data FakeOldModule {
  records: List<Record> = [],
  figures: List<F64> = [],
  asked: Size = 0,
  answered: Size = 0,
}

pub FakeOldModule is OldModule {
  fn load(self, _folder: grants.Readable) -> OldModule.load { :ok(@records) }

  fn inbreeding(edit self, _records: [Record], matings: [Mating]) -> OldModule.InbreedingStep {
    @asked = matings.size
    @answered = 0
    @next_step()
  }

  fn inbreeding_answer(edit self, take _call: glue.Paused) -> OldModule.InbreedingStep {
    @answered += 1
    @next_step()
  }
}

fn FakeOldModule.next_step(self) -> OldModule.InbreedingStep {
  if @answered == @asked { return :ok }
  figure = @figures.get(@answered) else {
    Sim.delay(24h.ms())  // The caller has given up by then.
    return :ok
  }

  :answer(glue.Paused.made_up(), figure)
}
