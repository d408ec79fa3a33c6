stet 56 sha384:658c0ceddce032c2ec93ad0d6c2df790ca35b82e3f3ce2910de0543e517042ed50e513aa28f6096ac7d51be6bb79e9c1

// All that this program may access. If its code needs more, stet check says what to add.
limits src/main.stet
  may listen on ($HOST or 127.0.0.1):($PORT or 8080)
  may connect to $SMTP
  may read $BACKUP_SENT
  // `including` lets an operator link a subfolder to another disk, which they name in MORE_DATA.
  may edit ($DATA or data) including $MORE_DATA
  // main.stet's claim about grants watches `put`, so src/state mustn't edit a row in place. The
  // files that are listed only do so by way of the library's accounts.
  only src/account, src/main, src/people, src/reset, src/routes may use store.Table.update
  nobody may use store.Table.get_to_edit
  // No change may skip the proofs of State.rules, and no job may answer in a speaker's name.
  nobody may use saved_state.Tx.skip_proof
  nobody may use saved_state.Tx.act_for

// The sites that the page may load from or send to. It checks each address against this as it runs (stet doc NEEDS, Pages).
limits site
  may connect to self
  // These two tell the syllabary's cases apart, so every search goes by way of a module that doesn't.
  only site/src/searching may use text_search.contains, extra/data_table.table

ui site/
shared share/  // Both the server and the page may import these files, so anyone can read them.
