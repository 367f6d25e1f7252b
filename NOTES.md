# Notes

## Open questions about the spec
None.

## Rules that must always hold
1. A shopper can reach every item that the store sells, and no other, whatever its list of shortcuts,
   and however its menu or range changes later.
2. No page holds more tiles than fit.
3. The saving that a manager is shown is the exact difference in taps, weighted by sales, and counts
   the items that were pushed onto later pages.
4. A tile that head office pinned never moves.
5. No other choice of shortcuts that meets `keep` and the limit would have saved more. A saving is
   only negative if `keep` or the limit rules out the shown shortcuts.
6. Only head office changes the menus, and a manager never sees or changes another store's data, which
   includes its list of shortcuts, and its sales by way of a proposal.
7. Before its shortcuts go in, a store's layout keeps head office's choices in their order, apart from
   the repeats of rule 9, and never makes an item take more taps.
8. Once head office is told that a token is replaced or its manager removed, nothing that was sent with
   that token is saved.
9. Before its shortcuts go in, no unpinned tile of a store's layout repeats an item that has an earlier
   tile in the same menu, and no other choice is lost.
10. Leaving out a repeat never makes any item take more taps before the shortcuts go in, and never moves
    a pinned tile.
11. Saving a proposal's shortcuts gives a layout with exactly its pages and its `taps_after`, while the
    menu and range stay the same.
12. Only a `PUT` of a store's list changes it, and the list never blocks a change of range or menu.
13. A proposal from borrowed sales is exactly the one that the store would get if those sales were its own.
14. Borrowing changes nothing in either store.
15. After a restore as README.md describes it, no manager's token from before works.
16. An edit sent with `If-Match` never overwrites a change that its sender hasn't seen, even if both arrive
    at once, at different copies of the service.
17. Uploads that are waiting for their own store never keep another store waiting.

## Other rules
- A shortcut is an extra tile for one item, on the first page of the home menu. The item keeps its other
  tiles, even on the home menu. Shortcuts to a submenu, inside one, or on a later page aren't considered.
- A menu whose single choice is pinned stays, since skipping it would move that tile.
- A pin doesn't hold the menus above it. It keeps its place in its own menu, but the tile that opens that
  menu can move, or be pushed onto a later page, unless it's pinned too.
- If a pinned tile opens a menu with a single choice, that choice takes over the pinned slot.
- A pinned tile is removed like any empty branch if the store sells nothing behind it.
- Unlisted items close up around the pins in head office's "Other" like its own tiles, so they may fill a
  blank ahead of one.
- The button that turns the page doesn't take a tile's room.
- A season is any span of dates that the manager asks about, such as last summer. Its sales are set
  against today's menu and range, so a store should send the coming season's range first.
- The pictures stay with the checkouts.
- A store's list has up to 100 items, in order of priority, and starts empty. Its layout has the items
  that are `shown` as shortcuts, in that order. One that isn't shown takes no room, and comes back by
  itself when it can.
- A listed item is `already_pinned` by the store's own home menu, as when it has taken over the slot of
  a pinned menu. A pin on a later page doesn't count, and nor does an unpinned tile on the first.
- A proposal is a whole list, to replace the store's, and asking for one changes nothing.
- The items in `keep` are among a proposal's shortcuts even at a loss, and count toward the limit. It's
  refused if they're over the limit, or wouldn't all be shown as a store's list.
- If the shown shortcuts include all of `keep`, in any order, and are within the limit, and no allowed
  choice saves more, they're proposed as they are. That comes before the rules for ties and order.
- A proposal refuses a query name that it doesn't know, with the code `unknown_option`. The other routes
  ignore one. A repeat in `keep` gets `repeated_item`, as in a list.
- With `sales_from`, a season's sales are all the named store's, even for a week or an item that it has
  none of. The menu, the range and the list are still those of the proposal's own store.
- Only head office may borrow sales, with no exception. A manager whose `sales_from` names any store but
  their own gets 422 `unknown_store`, with the same reply whether or not it exists. `unknown_store` comes
  after any 400, and before `cannot_keep`.
- A tile is a repeat if it lands after another for its item, once the store's branches are removed and
  skipped and its tiles have closed up. So an unpinned tile that lands ahead of a pinned one stays.
- So does a tile that only gets ahead of a pin for its item because an earlier repeat was left out. With
  * for a pin, Mango, Mango, Limes*, Limes becomes Mango, Limes, Limes*.
- A pinned tile is never left out as a repeat, and nor is a submenu, however like another it is. An item
  may be in several menus, or in a menu and also in its submenu.
- Leaving out repeats doesn't change which menus are skipped, or the menu that head office reads back.
- A shortcut may be for an item that's already on the home menu, as when the other shortcuts would
  push it off the first page. It then has two tiles there.
- Of the choices that save the same, the one with the fewest shortcuts is proposed, and then the lower
  PLU. So a shortcut that saves nothing is only proposed if it's kept or already shown.
- The kept shortcuts come first, in the order of `keep`. The rest are in order of the taps that each
  saves once there's room for them all, and then of PLU. Items are in order of PLU.
- A pinned tile keeps its page even if the pages ahead of it are left blank, and turning those counts.
- A menu whose tiles are all for the same item has a single choice, unless one of them is pinned.
- A saving is measured from the store's layout, so it never includes what was saved by removing,
  skipping or leaving out repeats, or by the shortcuts that are already shown.
- If the home menu's single choice is an unpinned menu, that menu becomes the home menu.
- Items are never removed, and a menu, a range, a list or a week's sales may only name items in the
  catalog.
- A week's sales may name an item that isn't in the range. An item may sell up to 1,000,000 times a week.
- A proposal's `weeks` counts a week that lists any item, even with a count of 0, but not an empty one.
- Sales are refused for a week before the year 2000, or one that hasn't yet begun anywhere.
- Every `PUT` that's saved gives its range, list or menu a new tag, even if it sent the same contents.
- `If-Match` may list several tags, and a weak one never matches. A `PUT` whose `If-None-Match` lists the
  current tag gets 412.
- Managers have no quota.
- Head office's `PUT` of a store waits its turn with that store's uploads. Ending a token doesn't.
- Uploads that are waiting aren't always saved in the order that they came. One that names an item outside
  the catalog only gets its 422 when its turn comes.
- Head office has one token. A manager who asks for another store's path gets 404.
- A request to a store's routes that's under way when its token ends is refused, unless it was already
  being served. One for the catalog or the menus, which every store shares, may still be answered.
