// Follows pastes all the way to the label and to the search for duplicates.
