stet 55 sha384:26ddffcae810c9e652173bd82c143449b901fbec22662ef3d37be99e9c436ea6b13803723d2f2c6d0cbd96cded67af8a

// All that this program may access. If its code needs more, stet check says what to add.
limits src/main.stet
  may listen on $--listen
  may read $--roster, $BACKUP_SENT
  may edit $--data, data

  // A mark leaves the gradebook only as a student's own result, for a manager's review, or with its
  // second mark for the scale.
  only src/review may use src/gradebook.Gradebook.last_marked
  only src/review may use src/gradebook.Gradebook.given_marks, src/gradebook.Gradebook.changes_to
  only src/results may use src/gradebook.Gradebook.without_second_mark
  only src/talk/managing may use src/gradebook.Gradebook.is_already_so
  only src/main, src/refit, src/secrecy may use src/gradebook.Gradebook.shared_interviews

  // Strictness is only shown through src/results, which checks the caller's role.
  only src/results may use src/scale.Scale.adjust, src/scale.Scale.standings
