// The way in to the herd's older Rust module, herdbook/. It runs in a sandbox, and nothing that it
// returns is trusted to make sense as a pedigree.
import glue
import grants

pub type Sex = female | male

// One row of the records. A parent is given by its id, and is none if it's unknown.
pub data Record {
  id: Text,
  name: Text = "",
  sex: Sex,
  sire: Text? = none,
  dam: Text? = none,
  is_available: Bool = true,
  source: Text = "",  // the file and line, for messages
}

pub port OldModule {
  // Reads every CSV file in the folder.
  load(folder: grants.Readable) readonly within forever
    -> ok(List<Record>) | failed(glue.LibraryError)
}

pub data LoadError { message: Text }

pub fn load(folder: grants.Readable) -> List<Record> {
  match take OldModule.load(folder) {
    :ok(records) => records
    :failed(error) => fail LoadError { message: error.message }
    :timed_out | :canceled | :malformed => fail LoadError { message: "the loader gave no answer" }
  }
}
