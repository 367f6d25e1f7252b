# Notes

## Open questions about the spec
None.

## Rules that must always hold
1. A shopper can reach every item that the store sells, and no other, whatever its list of shortcuts,
   and however its menu or range changes later.
2. No page holds more tiles than fit.
3. A tile that head office pinned never moves.
4. Before its shortcuts go in, a store's layout keeps head office's choices in their order, and loses
   only the repeats: no unpinned tile repeats an item that has an earlier tile in the same menu. No item
   then takes more taps than in head office's menu, or than if the repeats had stayed.
5. The saving that a manager is shown is the exact difference in taps, weighted by sales, and counts
   the items that were pushed onto later pages.
6. No other choice of shortcuts that meets `keep` and the limit would have saved more. A saving is
   only negative if `keep` or the limit rules out the shown shortcuts.
7. Saving a proposal's shortcuts gives a layout with exactly its pages and its `taps_after`, while the
   menu and range stay the same.
8. A proposal from borrowed sales is exactly the one that the store would get if those sales were its
   own, and borrowing changes nothing in either store.
9. Only a `PUT` of a store's list changes it, and the list never blocks a change of range or menu.
10. Only head office changes the menus, and a manager never sees or changes another store's data, which
    includes its list of shortcuts, and its sales by way of a proposal.
11. Once head office is told that a token is replaced or its manager removed, nothing that was sent with
    that token is saved.
12. After a restore as README.md describes it, no manager's token from before works.
13. An edit sent with `If-Match` never overwrites a change that its sender hasn't seen, even if both arrive
    at once, at different copies of the service.
14. Uploads that are waiting for their own store never keep another store waiting.

## Other rules
These are the ones that neither SPEC.md nor README.md gives.

### Layouts
- The button that turns the page doesn't take a tile's room, and the pictures stay with the checkouts.
- A menu whose tiles are all for the same item has a single choice, unless one of them is pinned. If the
  home menu's single choice is an unpinned menu, that menu becomes the home menu.
- A pinned tile keeps its page even if the pages ahead of it are left blank, and turning those counts. A
  menu whose single choice is pinned isn't skipped, since that would move the tile. Unpinned tiles close up
  around the pins, so the unlisted items in "Other" may fill a blank ahead of one.
- A pinned tile is removed if the store sells nothing behind it. If it opens a menu with a single, unpinned
  choice, that choice takes over the pinned slot.
- An unpinned tile is a repeat if it lands after another for its item in the same menu, once the store's
  branches are removed and skipped, earlier repeats are left out, and its tiles have closed up. So one that
  lands ahead of a pin for its item stays: with * for a pin, Mango, Mango, Limes*, Limes becomes Mango,
  Limes, Limes*. A pinned tile is never a repeat, and nor is a submenu, however like another it is.

### Shortcuts and lists
- An item with a shortcut keeps its other tiles, so it may have two on the home menu. There are no
  shortcuts to a submenu, inside one, or on a later page.
- A store's list starts empty. An item that isn't shown takes no room, and comes back by itself when it can.
- A listed item is `already_pinned` by the store's own home menu, as when it has taken over the slot of
  a pinned menu.

### Proposals
- `weeks` counts a week that lists any item, even with a count of 0, but not an empty one.
- The items in `keep` are among a proposal's shortcuts even at a loss, and count toward the limit.
- In a tie, the shown shortcuts are proposed as they are, if they're within the limit and include all of
  `keep`, in any order. Otherwise the choice with the fewest shortcuts wins, and then the one with the lower
  PLUs. So a shortcut that saves nothing is only proposed if it's kept or already shown.
- Unless the shown shortcuts stay, the kept ones come first, in the order of `keep`. The rest are in order
  of the taps that each saves once there's room for them all, and then of PLU. Items are in order of PLU.
- Borrowed sales are all the named store's, even for a week or an item that it has none of.
- A proposal's refusals come in this order: `unknown_option` for a name that it doesn't know, which other
  routes ignore, then `bad_season`, `repeated_item` for a repeat in `keep`, `unknown_store` and `cannot_keep`.
  Every 400 comes before a 422.

### Items and sales
- Items are never removed, and a menu, a range, a list or a week's sales may only name items in the catalog.
- A week's sales may name an item that isn't in the range. An item may sell up to 1,000,000 times a week.
- Sales are refused for a week before the year 2000, or one that hasn't yet begun anywhere.

### Tags and turns
- Every `PUT` that's saved gives its range, list or menu a new tag, even if it sent the same contents.
- `If-Match` may list several tags, and a weak one never matches. A `PUT` whose `If-None-Match` lists the
  current tag gets 412.
- Head office's `PUT` of a store waits its turn with that store's uploads. Ending a token doesn't.
- Uploads that are waiting aren't always saved in the order that they came. One that names an item outside
  the catalog only gets its 422 when its turn comes.

### Access
- Head office has one token. A manager who asks for another store's path gets 404.
- A request to a store's routes that's under way when its token ends is refused, unless it was already
  being served. One for the catalog or the menus, which every store shares, may still be answered.
