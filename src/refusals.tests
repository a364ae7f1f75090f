import ./herds { female }

expect not_found(NotFound { asked: "Star", sex: :female, namesakes: [female("a"), female("b")] })
  == "that name is shared, so give an id: a, b"
