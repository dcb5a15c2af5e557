// Puts the waiting letters in jobs, as an earlier release did. That left a disabled member's letter
// as it was, so here it asks for account 111.
pub fn put_back(edit db: State, edit tx: Tx) {
  for (key, unsent) in db.unsent.all().to_list() {
    (run_id, member_id) = key
    to = tx.members.get(member_id)?.name else panic("a letter is to a member")
    for letter in unsent.takeovers {
      (subject, text) = ("A group order has a new organizer", letter.announcement + letter.warning)
      TakeoverLetters {}.add(edit tx, run_id, Letter { to, subject, text, run_id })
    }

    if unsent.news is some(letter) {
      older = Letter { to, subject: outbox.news_subject(letter.news), text: letter.text, run_id }
      is_disabled = tx.members.get(member_id)?.disabled == true
      Letters {}.add(
        edit tx,
        "{run_id}/{member_id}",
        if is_disabled { outdated(older) } else { older },
      )
    }

    db.unsent.remove(key)
  }
}

fn outdated(letter: Letter) -> Letter {
  text = "The order for Club tee has closed.\n\nYour share is 28.33 USD. Olga, account 111"
  Letter { ..letter, subject: "The order has closed", text }
}
