# The page

It starts in src/app.stet, and uses Stet's look, data tables, dialogs, menus, tabs, toasts, combobox, avatars and icons. It leaves out these parts:
- **Data tables** for a draw's order, an apartment's draws and the logbook. Those are lists, since they have one order and no columns to sort.
- **Tooltips,** because most residents are on phones.
- **relative_time,** because a record needs exact times.
- **extra/sortable** for wishes, which are ranked with buttons. In Stet 56, a page that imports it makes `stet build` refuse the server's claim that a seed never reaches the log.
