shapejoin store, format 1