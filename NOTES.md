# Notes

## Open questions
- **Who issues identifiers, and which is lowest?** The spec doesn't say. The importer gives each profile the identifier that it already has, so an import can be repeated, and its order can't decide a tie. A shorter identifier is lower, and those of one length go by ASCII order. So `9` is below `10` and `R-9` is below `R-10`, but `zed` is also below `anna`, and `8` is below `007`.
- **What makes a record the earliest?** It's the date on the source record, which the importer gives, and not the time of the import.
- **Who may merge?** The spec names staff, but no sign-in, so there's none. Anyone who can connect can read names, add profiles and merge them, and a merge can't be undone.

## Rules that must always hold
1. Every identifier that was ever added looks up exactly one surviving profile, and the survivor's own identifier looks up itself.
2. The survivor is the earliest record of those that were merged, and the lowest identifier breaks a tie. It doesn't matter which was named first, or who clicked first.
3. Once two identifiers have the same survivor, they always do.
4. A merge joins the two groups that it names and nobody else. Merging a profile with itself changes nothing.
5. Clients that act at once get answers that they could have got by taking turns.
6. Whatever a client was told is still true after a crash or a power failure.
