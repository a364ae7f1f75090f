This isn't a record.
