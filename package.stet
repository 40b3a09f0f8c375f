stet 55 sha384:26ddffcae810c9e652173bd82c143449b901fbec22662ef3d37be99e9c436ea6b13803723d2f2c6d0cbd96cded67af8a

// All that this program may access. If its code needs more, stet check says what to add.
limits src/main.stet
  may listen on ($HOST or 127.0.0.1):($PORT or 8080)
  may read $BACKUP_SENT
  // `including` lets an operator link a subfolder to another disk, which they name in MORE_DATA.
  may edit ($DATA or data) including $MORE_DATA
  // So that the rules in src/rules.stet are proved for every change.
  nobody may use saved_state.Tx.skip_proof
  // These make an account, and the claims about the join code don't cover them.
  nobody may use members.add_account, members.add_admin_from_env, members.add_admin_from_env_with
  nobody may use members.sign_up, members.sign_up_by_name, members.sign_up_as_guest, members.sign_up_with_identity
  // So that the join code can't reach a reply, the log or the saved data.
  only src/admission may use settings.Secret.expose, settings.secret
  // src/privacy.stet covers these four. A new way to read a drawing needs a proof there too.
  only src/state may use src/drawings.stet except src/drawings.Drawings.easel, src/drawings.Drawings.add, src/drawings.Drawings.design, src/drawings.Drawings.view
