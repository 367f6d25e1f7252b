# Notes

## Open questions about the spec
Each has the answer that the service goes by for now.
- **What if leaving out one repeat brings a tile ahead of a pin for its item?** It stays, since "earlier"
  goes by the pages that the store ends up with. With * for a pin, Mango, Mango, Limes*, Limes becomes
  Mango, Limes, Limes*.

## Rules that must always hold
1. A shopper can reach every item that the store sells, with or without shortcuts.
2. No page holds more tiles than fit.
3. The saving that a manager is shown is the exact difference in taps, weighted by sales, and counts
   the items that were pushed onto later pages.
4. A tile that head office pinned never moves.
5. No other choice of shortcuts would have saved more, and a proposal never costs more than it saves.
6. Only head office changes the menus, and a manager never sees or changes another store's data.
7. A store's layout keeps head office's choices in their order, apart from the repeats of rule 9, and
   never makes an item take more taps.
8. Once head office is told that a token is replaced or its manager removed, nothing that was sent with
   that token is saved.
9. In a store's layout, no unpinned tile repeats an item that has an earlier tile in the same menu, and
   no other choice is lost.
10. Leaving out a repeat never makes any item take more taps, and never moves a pinned tile.

## Other rules
- A shortcut is an extra tile for one item, on the first page of the home menu. The item keeps its other
  tiles, even on the home menu. Shortcuts to a submenu, inside one, or on a later page aren't considered.
- A menu whose single choice is pinned stays, since skipping it would move that tile.
- A pin doesn't hold the menus above it. It keeps its place in its own menu, but the tile that opens that
  menu can move, or be pushed onto a later page, unless it's pinned too.
- If a pinned tile opens a menu with a single choice, that choice takes over the pinned slot.
- A pinned tile is removed like any empty branch if the store sells nothing behind it.
- An item that a store sells and its menu leaves out goes in a menu called "Other", at the end of the
  home menu.
- The button that turns the page doesn't take a tile's room.
- A season is any span of dates that the manager asks about, such as last summer. Its sales are set
  against today's menu and range, so a store should send the coming season's range first.
- A manager doesn't adopt a proposal here. It comes with its pages, but nothing is saved, and a store's
  layout never has shortcuts. The pictures also stay with the checkouts.
- A tile is a repeat if it lands after another for its item, once the store's branches are removed and
  skipped and its tiles have closed up. So an unpinned tile that lands ahead of a pinned one stays.
- A pinned tile is never left out as a repeat, and nor is a submenu, however like another it is. An item
  may be in several menus, or in a menu and also in its submenu.
- Leaving out repeats doesn't change which menus are skipped, or the menu that head office reads back.
- A shortcut may be for an item that's already on the home menu, as when the other shortcuts would
  push it off the first page. It then has two tiles there.
- Of the choices that save the same, the one with the fewest shortcuts is proposed, and then the lower
  PLU. So if nothing saves a tap, nothing is proposed.
- Shortcuts are in order of the taps that each saves once there's room for them all, and then of PLU.
  Items are in order of PLU.
- A pinned tile keeps its page even if the pages ahead of it are left blank, and turning those counts.
- A menu whose tiles are all for the same item has a single choice, unless one of them is pinned.
- A saving is measured from the store's layout, so it never includes what was saved by removing,
  skipping or leaving out repeats.
- If the home menu's single choice is an unpinned menu, that menu becomes the home menu.
- Items are never removed, and a menu, a range or a week's sales may only name items in the catalog.
- A week's sales may name an item that isn't in the range. An item may sell up to 1,000,000 times a week.
- A proposal's `weeks` counts a week that lists any item, even with a count of 0, but not an empty one.
- Sales are refused for a week before the year 2000, or one that hasn't yet begun anywhere.
- Managers have no quota.
- Head office has one token. A manager who asks about another store gets 404.
- A request to a store's routes that's under way when its token ends is refused, unless it was already
  being served. One for the catalog or the menus, which every store shares, may still be answered.
