# Reviews

## 2027-01-09, at 73a1409: no bug found
All of this was tried on the built program, on Postgres.
- 3,600 random stores, with pins, blanks, repeats, lists, `keep`, limits, ties and borrowed sales, against
  a separate model that tries every choice of shortcuts. Each proposal was then saved. All agreed, and so
  did the README's example.
- Odd input: repeated, empty and escaped options, the first and last dates, odd names, misspelled and
  repeated JSON fields, bodies cut short, and paging. All were refused or kept exactly. A menu 30,000 levels
  deep, with each `type` last, gets the CPU limit's 500 in place of a 400, but no real menu is like that.
- Strangers, and a manager trying head office's routes and another store's. A refused `sales_from` has the
  same reply, and takes the same time, whether or not the store exists.
- Ten shapes of the largest menu, with 5,000 items and a year of sales: each proposal took under 0.3 s.
  With sales back to 2000 one took 3 s. 100 proposals at once, and 300 uploads at once, were all answered.
- Two copies on one database, with 24 callers uploading, borrowing and replacing tokens, while the copies
  were killed and restarted and their connections cut. No reply had a mix of two uploads, and nothing
  deadlocked.

### For the owner to decide
Each of these is as NOTES.md says, but could hurt a user. `Name(…)` is a menu, `*` is a pin, and `[…]` is
a page. The menus have 2 tiles to a page.
1. **May a manager borrow?** A new store's manager can't use `sales_from`, and gets `unknown_store` for a
   store that exists. This is the open question in NOTES.md.
2. **Should a pin hold the menus above it?** SPEC.md says that pinned tiles never move. In the README's
   example, Hull's proposal is [Bananas, Carrots] [Fruit(Limes*, Bananas), Carrots]. Limes keeps its place
   in Fruit, but Fruit goes to page two, so the pinned Limes takes 3 taps and not 2. That cost is counted.
3. **Should a checkout open on a blank page?** With Limes, Lemons, Mango*, a store that sells only Mango
   gets [blank, blank] [Mango*], and nothing warns it or head office.
4. **Should a shortcut replace the item's own tile on the home menu?** With Limes, Lemons, Fruit(Mango,
   Bananas), and sales of 50 Lemons and 100 Mango, the proposal is [Mango, Lemons] [Limes, Lemons] [Fruit].
   The second Lemons pushes Fruit to page three. A listed item can also be twice on the first page.
5. **Should there be shortcuts inside submenus?** If the first page is all pins, nothing is ever proposed,
   even for a best seller that takes 4 taps.
6. **Should managers have a quota?** With 5,000 items for each week since 2000, one manager's 40 proposals
   at once held another store's layout up for 7.5 s. With a year of sales it was 0.6 s.
