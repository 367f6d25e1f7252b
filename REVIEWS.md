# Reviews

## 2027-01-09, at 73a1409: no bug found
All of this was tried on the built program, on Postgres.
- 3,600 random stores, with pins, blanks, repeats, lists, `keep`, limits, ties and borrowed sales, against
  a separate model that tries every choice of shortcuts. Each proposal was then saved. All agreed, and so
  did the README's example.
- Odd input: repeated, empty and escaped options, the first and last dates, odd names, misspelled and
  repeated JSON fields, bodies cut short, and paging. All were refused or kept exactly. A menu 30,000 levels
  deep, with each `type` last, gets the CPU limit's 500 in place of a 400, but no real menu is like that.
- Strangers, and a manager trying head office's routes and another store's. A refused `sales_from` has the
  same reply, and takes the same time, whether or not the store exists.
- Ten shapes of the largest menu, with 5,000 items and a year of sales: each proposal took under 0.3 s.
  With sales back to 2000 one took 3 s. 100 proposals at once, and 300 uploads at once, were all answered.
- Two copies on one database, with 24 callers uploading, borrowing and replacing tokens, while the copies
  were killed and restarted and their connections cut. No reply had a mix of two uploads, and nothing
  deadlocked.

### For the owner to decide
Each of these is as NOTES.md says, but could hurt a user. `Name(…)` is a menu, `*` is a pin, and `[…]` is
a page. The menus have 2 tiles to a page.
1. **May a manager borrow?** A new store's manager can't use `sales_from`, and gets `unknown_store` for a
   store that exists. This is the open question in NOTES.md.
2. **Should a pin hold the menus above it?** SPEC.md says that pinned tiles never move. In the README's
   example, Hull's proposal is [Bananas, Carrots] [Fruit(Limes*, Bananas), Carrots]. Limes keeps its place
   in Fruit, but Fruit goes to page two, so the pinned Limes takes 3 taps and not 2. That cost is counted.
3. **Should a checkout open on a blank page?** With Limes, Lemons, Mango*, a store that sells only Mango
   gets [blank, blank] [Mango*], and nothing warns it or head office.
4. **Should a shortcut replace the item's own tile on the home menu?** With Limes, Lemons, Fruit(Mango,
   Bananas), and sales of 50 Lemons and 100 Mango, the proposal is [Mango, Lemons] [Limes, Lemons] [Fruit].
   The second Lemons pushes Fruit to page three. A listed item can also be twice on the first page.
5. **Should there be shortcuts inside submenus?** If the first page is all pins, nothing is ever proposed,
   even for a best seller that takes 4 taps.
6. **Should managers have a quota?** With 5,000 items for each week since 2000, one manager's 40 proposals
   at once held another store's layout up for 7.5 s. With a year of sales it was 0.6 s.

## 2027-01-09, at a91058f: no bug found
This looked where the review above didn't, again on the built program, on Postgres.
- Upgrades. Data saved by the builds at ee3206d and 1064c60 gave the same replies as data saved by this
  one. Each old build also ran beside this one, and after it. Five copies started at once on an empty
  schema, and all served.
- A database with other defaults for dates, time zone, client encoding, escapes and isolation, with 16
  callers replacing one range. The replies were the same, and no uploads were mixed.
- A chain of 1,100 stores with 200 items and a year of sales, which is 11 million rows. Each store uploaded
  a week and asked for a proposal, 20 at a time. Every item's `sales` was right, and no store took over
  0.4 s. Growing from 6 items to 5,000 on the old statistics slowed nothing.
- The largest menus with the widest names, for replies of up to 13 MB. Alone, no request took over
  0.2 s, and each menu that was read could be sent back.
- 90 stalled uploads, and then 80 callers who never read their replies. Neither held anyone else up.
  30 uploads that timed out on a lock got 503, and none of them was saved.
- Bodies that might pass for an empty list, such as `{}` and `null`, and counts that might round or wrap.
  All were refused. Odd paths and methods, and `?store=`, got a manager nothing of another store's.
  3,000 wrong tokens locked nobody out, and the log had none of the real ones.

### For the owner to decide
None of these breaks SPEC.md, README.md or NOTES.md, but each could hurt a user.
1. **Should restoring a backup end the managers' tokens?** Back up, remove Ann, and restore. Her token
   works again, and can empty the store's range. README.md doesn't warn of that, and the toolchain's step
   for marking a restored copy doesn't apply, since this database has no `st_origin`.
2. **Should adopting a proposal keep the listed items that are out of season?** A store's list is Mango,
   Limes, and Mango is out of its range for now. The proposal is Limes, which saves 0, and `keep` refuses
   Mango. Saving that proposal drops Mango from the list, so its shortcut no longer comes back by itself.
3. **Should a `PUT` be able to tell that someone else got there first?** The last one wins, and there's no
   history. A `PUT` of a range replaces it even with `If-Match: "old"` or `If-None-Match: *`. So of two
   managers who each read the range and add an item, one loses theirs, and shoppers can't find it.
4. **Should unlisted items join head office's own "Other"?** With Fruit(…), Other(…), and two items in the
   range that the menu lacks, the layout is [Fruit, Other] [Other]. The taps assume that a shopper knows
   which "Other" to open. `not_in_menu` does list the two items.
5. **Should one store's uploads be able to take every connection?** This adds to the question of a quota
   above. With one store's row locked from psql, 30 of its uploads waited, and held another store's layout
   up for 29 s. Without that lock, 156 of the largest weeks at once held it up for 0.8 s at most.
