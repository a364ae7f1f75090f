// The way in to the herd's older Rust module, herdbook/. It runs in a sandbox, and nothing that it
// returns is trusted to make sense as a pedigree.
import glue
import grants
import tasks

pub type Sex = female | male

// One row of the records. A parent is given by its id, and is none if its cell is blank.
// Stand-ins such as "Unknown" are loaded as written, and left to the pedigree check.
pub data Record {
  id: Text,
  name: Text = "",
  sex: Sex,
  sire: Text? = none,
  dam: Text? = none,
  is_available: Bool = true,
  max_females: u16? = none,  // the most that he may have in a season
  source: Text = "",         // the file and line, for messages
}

// A real or planned mating, by the parents' ids.
pub data Mating { sire: Text, dam: Text }

pub port OldModule {
  // Reads every CSV file in the folder.
  load(folder: grants.Readable) readonly within forever
    -> ok(List<Record>) | failed(glue.LibraryError)

  // Passes `answer` the inbreeding coefficient of each mating's cria in turn. The records have to
  // have passed the pedigree check, since the recursion would follow a loop forever.
  inbreeding(
    records: [Record],
    matings: [Mating],
    answer: fn(F64) fails glue.Stopped,
  ) readonly within forever
}

pub data LoadError { message: Text }

pub fn load(folder: grants.Readable) -> List<Record> {
  claim if succeeds {
    any OldModule.load(_) returned answer { answer is :ok(records) and records == result }
  }

  match take OldModule.load(folder) {
    :ok(records) => records
    :failed(error) => fail LoadError { message: error.message }
    :timed_out | :canceled | :malformed => fail LoadError { message: "the loader gave no answer" }
  }
}

// Returns the coefficients of as many of the first matings as the old module manages in the time.
// It can't be interrupted, so package.stet gives each call a process, which is killed at the limit.
pub fn inbreeding(records: [Record], matings: [Mating], time_limit: Duration) -> List<F64> {
  var answers = List<F64>()
  outcome = tasks.within(time_limit, () => {
    OldModule.inbreeding(records, matings, coefficient => answers.push(coefficient))
  })

  if outcome is :whole(_) and answers.size != matings.size {
    panic("the old module answers each mating once, unless it's stopped")
  }

  answers
}
