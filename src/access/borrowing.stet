// Who may use another store's sales.
part of access

// The sales of any store that the caller may see, which for a manager is just their own. They're
// refused without a query, so what they're told can't depend on whether another store exists.
pub fn sales_if_allowed(edit tx: Tx, at: AtStore, source: Slug) -> sql.Rows<Sales> {
  claim if succeeds {
    any unchecked_sales(store_id) returned rows { store_id == source and identical(rows, result) }
  }

  claim if source == at.store_id { succeeds }
  claim if at.manager_id is not none { Tx.find<Store> never called }
  claim if at.manager_id is not none and source != at.store_id { fails }

  // Head office is never refused a store that was found.
  claim if fails and at.manager_id is none { Tx.find<Store> never returned some(_) }

  if source == at.store_id { return own_sales(at) }
  if at.manager_id is not none or tx.find<Store>(Store.rows(), source) is none {
    fail error.new(422, "sales_from names no store that you can see", code: "unknown_store")
  }

  unchecked_sales(source)
}
