// Removing a saved contact.
part of app

pub fn App.ask_to_remove(edit self, listed: Directory, position: Size) {
  seen = @look_up(position, "Nothing was removed") else return
  (@screen, @notice) = (:confirm_removal(listed, seen), :blank)
}

// Only call this once the clerk has confirmed it, as a claim in view.stet requires.
pub fn App.remove(edit self, listed: Directory, seen: Seen) {
  // The label only goes once the removal has been made and saved.
  claim before Store.delete_label(_, at) {
    at == seen.position and Store.change_book returned _ and Book.remove returned true
  }

  // There's nothing to undo after a removal.
  claim if Store.change_book returned _ and Book.remove returned true {
    @last_save is none
  } else {
    @last_save == old @last_save
  }

  // The label of a saved removal is never passed over.
  claim not (Store.change_book returned _ and Book.remove returned true)
    or App.finish_change(removed: seen.position) called

  var is_removed = false, remaining = Book()
  commit = @store.change_book((edit contacts) => {
    is_removed = contacts.remove(seen)
    remaining = contacts
  }) catch e {
    (@screen, @notice) = (:directory(listed), :problem(e.report("Nothing was removed")))
    return
  }

  if is_removed {
    @last_save = none
    @finish_change(commit, "Removed contact {book.number(seen.position)}.", removed: seen.position)
  } else {
    @notice = :problem("Nothing was removed: {fate_of(seen.position, remaining)}")
  }

  _ = take commit
  @list_again(remaining)
}
