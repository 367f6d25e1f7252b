// Signing in, and letting a caller in to a store.
part of access

// In order of rank, since the library knows a role by its number.
pub type Role = manager | head_office

pub type HeadOffice = Staff<Text>

data TokenOwner is Row { id: Int }

// Head office's token is a setting. A manager's is stored, as its hash.
pub fn sign_in(request: http.SignInRequest, admin_token: keys.Key) -> auth.SignIn<Text> {
  // Only ADMIN_TOKEN makes a caller head office.
  claim if result is :known(caller) and caller.role >= Int(Role.head_office) {
    auth.verify_key(_, _, k: admin_token) returned some(_)
  }

  proof = auth.verify_key("ADMIN_TOKEN", request.bearer(), admin_token) catch e {
    return auth.key_unavailable(e)
  }

  if proof is not none {
    return auth.by_proof_lookup(proof, _ => :found("head office", Int(Role.head_office)))
  }

  auth.by_hash(request.bearer(), hash => {
    owner = Managers.whole().find_by_token<TokenOwner>("token_hash", hash) else return :unknown
    :found("{owner.id}", Int(Role.manager))
  })
}

// Head office, or a manager of the store in the path. To anyone else, that store doesn't exist.
// It has only the store's id, since a handler may read in a later transaction than `admit` did.
pub check AtStore {
  pub readonly store_id: Slug,
  manager_id: Int?,  // none for head office
}

pub data StorePath { store: Slug }

pub AtStore is verbs.Caller<Text> {
  By = MaybeStaff<Text>
  checks = ["manager of the store, or head office"]

  fn admit(take by: MaybeStaff<Text>, given: StorePath, edit tx: Tx) -> AtStore {
    claim if succeeds { result.store_id == given.store }
    claim if succeeds { (result.manager_id is none) == (by.staff is not none) }
    claim if succeeds and by.staff is none {
      any own_store(_, manager) returned found {
        manager.id == by.caller.id and found is some(own) and own.id == result.store_id
      }
    }

    // A manager is never refused their own store.
    claim every own_store(_, _) returned found {
      if found is some(own) and own.id == given.store { succeeds }
    }

    // A manager's query leaves the path out, so what they're told can't depend on another store.
    store = error.found(
      if by.staff is none {
        own_store(edit tx, by.caller)
      } else {
        tx.find<Store>(Store.rows(), given.store)
      }
    )

    if store.id != given.store { fail error.not_found() }
    AtStore {
      store_id: store.id,
      manager_id: if by.staff is none { row_id(by.caller) } else { none },
    }
  }
}

// It's none if the manager's token has ended since they signed in.
fn own_store(edit tx: Tx, manager: SignedIn<Text>) -> Store? {
  tx.one<Store>("select * from {stores_of(manager)}")
}

fn row_id(manager: SignedIn<Text>) -> Int {
  manager.id.to_int() else panic("a manager signs in by the id of their row")
}
